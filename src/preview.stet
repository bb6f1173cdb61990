// The teacher's preview: the restored picture, and beside it the pixels that carry it.
import ./layer { Layer }
import ./picture { Color, Picture, squared_error }
import ./sketch { Sketch }

// The kept pixels are shown on whichever of these is the least like any shade or ink.
const backdrops: [Color; 4] = [[128, 128, 128], [72, 76, 88], [184, 188, 200], [64, 104, 120]]

pub fn draw(sketch: Sketch) -> Picture {
  // Its left half is the picture that the pupils get, and no dot strays onto it.
  claim if sketch.restore() returns restored { is_left_half(restored, result) }

  backdrop = backdrop_for(sketch.palette + sketch.inked.colors()).repeat(sketch.lattice.width)
  var preview = sketch.restore_beside(backdrop)
  spec (width, colors) = (sketch.lattice.width, sketch.spread_colors())
  draw_carriers(sketch, edit preview)
  prove every y in 0..preview.height {
    every i in 0..3 * width {
      preview.samples[y * 6 * width + i] == sketch.samples(colors)[y * 3 * width + i]
    }
  } by {
    prove (y * 6 * width + i) / (6 * width) == y and (y * 6 * width + i) % (6 * width) == i
    prove (y * 3 * width + i) / (3 * width) == y and (y * 3 * width + i) % (3 * width) == i
  }

  preview
}

spec fn is_left_half(half: Picture, whole: Picture) -> Bool {
  whole.width == 2 * half.width and whole.height == half.height and every y in 0..half.height {
    every i in 0..3 * half.width {
      whole.samples[y * 6 * half.width + i] == half.samples[y * 3 * half.width + i]
    }
  }
}

spec fn keeps_left_half(before: Picture, after: Picture) -> Bool {
  after.width == before.width
    and after.height == before.height
    and every at in 0..before.samples.size {
      if 2 * (at % (3 * before.width)) < 3 * before.width {
        after.samples[at] == before.samples[at]
      }
    }
}

fn draw_carriers(sketch: Sketch, edit preview: Picture) {
  proved require preview.width == 2 * sketch.lattice.width
  claim keeps_left_half(old preview, preview)

  lattice = sketch.lattice

  // A single pixel would be lost in a large picture, so the dots grow with the spacing.
  size = (3 * lattice.spacing + 2) / 4
  for node, shade in sketch.kept {
    color = sketch.palette[shade else continue]
    (x, y) = lattice.pixel_of(node)
    (left, top) = (x - size / 2, y - size / 2)
    for dot_y in max(top, 0)..min(top + size, lattice.height) {
      for dot_x in max(left, 0)..min(left + size, lattice.width) {
        paint_on_right(edit preview, dot_x, dot_y, color)
      }
    }
  }

  draw_layer(sketch.inked, edit preview)
  draw_layer(sketch.essentials, edit preview)
}

fn draw_layer(layer: Layer, edit preview: Picture) {
  proved require preview.width % 2 == 0
  claim keeps_left_half(old preview, preview)

  for y, row in layer.rows {
    for stroke in row {
      if stroke.end > preview.width / 2 { panic("a stroke is inside its picture") }
      for x in stroke.start..stroke.end { paint_on_right(edit preview, x, y, stroke.color) }
    }
  }
}

inline fn paint_on_right(edit preview: Picture, x: Size, y: Size, color: Color) {
  proved require preview.width % 2 == 0 and x < preview.width / 2
  claim keeps_left_half(old preview, preview)

  position = y * preview.width + preview.width / 2 + x

  preview.paint(position, color)
}

fn backdrop_for(palette: [Color]) -> Color {
  backdrops.max_by(backdrop => palette.map(color => squared_error(color, backdrop)).min() else 0)
    else panic("there are four backdrops")
}
