// The teacher's preview: the restored picture, and beside it the pixels that carry it.
import ../picture { Color, Picture }
import ./error { squared_error }
import ./sketch { Sketch }

// The kept pixels are shown on whichever of these is the least like any shade or ink.
const backdrops: [Color; 4] = [[128, 128, 128], [72, 76, 88], [184, 188, 200], [64, 104, 120]]

pub fn draw(sketch: Sketch) -> Picture {
  restored = sketch.restore()
  carriers = draw_carriers(sketch)
  var samples = List<u8>()
  for y in 0..restored.height {
    samples.extend(restored.row(y))
    samples.extend(carriers.row(y))
  }

  Picture { width: 2 * restored.width, height: restored.height, samples }
}

fn draw_carriers(sketch: Sketch) -> Picture {
  lattice = sketch.lattice
  backdrop = backdrop_for(sketch.palette + sketch.inked.filter_map(ink => ink))
  var carriers = Picture.filled(lattice.width, lattice.height, backdrop)

  // A single pixel would be lost in a large picture, so the dots grow with the spacing.
  size = (3 * lattice.spacing + 2) / 4
  for node, shade in sketch.kept {
    color = sketch.palette[shade else continue]
    (x, y) = lattice.pixel_of(node)
    (left, top) = (x - size / 2, y - size / 2)
    for dot_y in max(top, 0)..min(top + size, lattice.height) {
      for dot_x in max(left, 0)..min(left + size, lattice.width) {
        carriers.paint(dot_y * lattice.width + dot_x, color)
      }
    }
  }

  for position, ink in sketch.inked { carriers.paint(position, ink else continue) }
  for essential in sketch.essentials { carriers.paint(essential.position, essential.color) }
  carriers
}

fn backdrop_for(palette: [Color]) -> Color {
  backdrops.max_by(backdrop => palette.map(color => squared_error(color, backdrop)).min() else 0)
    else panic("there are four backdrops")
}
