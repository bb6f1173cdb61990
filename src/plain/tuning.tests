// Adjusts the palette's colors to suit the whole restored picture, and not just the kept pixels.
import math
import ./palette { rounded, tone_of }
import ./sketch { Sketch }
import ./target { Target, add_scaled, tone_by }

// Gives each color in turn its least-squares value, with the others as they are.
pub fn tune_palette(target: Target, edit sketch: Sketch) {
  spreader = sketch.spreader()
  colors = sketch.spread_colors()
  var slopes = List.filled_by(3, channel => target.slopes(channel, colors[channel]))
  for shade in 0..sketch.palette.size {
    // How much of each node's color comes from this shade.
    var reach = sketch.kept.map(kept => F32(Int((kept else 0) == shade)))
    spreader.spread(edit reach, sketch.version.extra_cycles)
    weighed = target.weigh(reach)
    energy = math.dot(reach, weighed)
    if energy == 0.0 { continue }

    before = tone_of(sketch.palette[shade])
    sketch.palette[shade] =
      rounded(tone_by(channel => { before[channel] - math.dot(reach, slopes[channel]) / energy }))

    for channel, sample in sketch.palette[shade] {
      add_scaled(edit slopes[channel], weighed, F32(sample) - before[channel])
    }
  }
}
