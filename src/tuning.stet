// Adjusts the palette's colors to suit the whole restored picture, and not just the kept pixels.
import math
import parallel
import ./lattice { Planes }
import ./palette { rounded_sample }
import ./sketch { Sketch }
import ./spread { Spreader }
import ./target { Target, add_scaled }

// How many shades are spread at once, if there are cores for them.
const batch_size = 4

// `share` is how much of each node's color comes from one shade. See Influence for the others.
data Reach { share: List<F32>, weighed: List<F32>, energy: F32 }

// Gives each color in turn its least-squares value, with the others as they are.
pub fn tune_palette(target: Target, sketch: Sketch, colors: Planes) -> Sketch {
  spreader = sketch.spreader()
  var slopes = parallel.filled_by(3, channel => target.slopes(channel, colors[channel]))
  var tuned = sketch
  for shades in shades_in_use(sketch, spreader.held).chunks(batch_size) {
    reaches = parallel.map(shades, shade => reach_of(target, sketch, spreader, shade))
    samples = parallel.map_parts(edit slopes, [0, 1, 2, 3], (channel, edit planes) => {
      List.filled_by(shades.size, i => {
        tune_sample(sketch.palette[shades[i]][channel], reaches[i], edit planes[0])
      })
    })

    for i, shade in shades {
      tuned.palette[shade] = [samples[0][i], samples[1][i], samples[2][i]]
    }
  }

  tuned
}

fn shades_in_use(sketch: Sketch, kept_nodes: [Size]) -> List<u8> {
  var is_used = [false; 256]
  for node in kept_nodes {
    is_used[sketch.kept[node] else panic("the node is kept")] = true
  }

  // With no kept pixels, the whole picture is the first color.
  if kept_nodes.is_empty() { is_used[0] = true }
  List.filled_by(256, shade => u8(shade)).filter(shade => is_used[shade])
}

fn reach_of(target: Target, sketch: Sketch, spreader: Spreader, shade: u8) -> Reach {
  share = sketch.spread(spreader, List.filled_by(sketch.palette.size, other => u8(other == shade)))
  weighed = target.weigh(share)
  energy = math.dot(share, weighed)
  Reach { share, weighed, energy }
}

// Returns the best value for one channel of a shade, and brings that channel's slopes up to date.
simd fn tune_sample(before: u8, reach: Reach, edit slopes: [F32]) -> u8 {
  if reach.energy == 0.0 { return before }
  after = rounded_sample(F32(before) - math.dot(reach.share, slopes) / reach.energy)
  if after != before {
    add_scaled(edit slopes, reach.weighed, F32(after) - F32(before))
  }

  after
}
