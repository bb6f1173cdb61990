// All that a file holds of a picture, and how the picture is restored from it.
import parallel
import ./lattice { Band, Enlarger, Lattice, Planes }
import ./picture { Color, Picture }
import ./spread { Spreader }

pub const max_colors = 256

pub type Palette = List<Color> where 1 <= it.size <= max_colors

// A pixel that the teacher marked. It can be anywhere, and its color isn't rounded.
pub data Essential { position: Size, color: Color }

pub data Sketch {
  lattice: Lattice,
  palette: Palette,
  kept: List<u8?>,  // for each node, its color's place in the palette, or none if it isn't kept
  essentials: List<Essential>,  // in order of position
}

pub fn Sketch.kept_count(self) -> Size { @kept.count(shade => shade is not none) }

pub fn Sketch.kept_nodes(self) -> List<Size> {
  // Storing every node and counting only the kept ones needs no branch.
  var nodes = List<Size>(), block = [Size(0); 256]
  for start in 0..@kept.size by 255 {
    var count = u8(0)
    shades = @kept[start..min(start + 255, @kept.size)]
    for i, shade in shades {
      block[count] = start + i
      count += u8(shade is not none)
    }

    nodes.extend(block[..count])
  }

  nodes
}

pub fn Sketch.spreader(self) -> Spreader {
  Spreader.new(@lattice.columns(), @lattice.rows(), @kept_nodes())
}

// Returns the red, green and blue of every node. With no kept pixels, they're all the first color.
pub fn Sketch.spread_colors(self) -> Planes {
  spreader = @spreader()
  parallel.filled_by(3, channel => @spread(spreader, @palette.map(color => color[channel])))
}

// Returns the value of every node, given one for each shade.
pub fn Sketch.spread(self, spreader: Spreader, shade_values: [u8]) -> List<F32> {
  if spreader.held.is_empty() { return List.filled(@kept.size, F32(shade_values[0])) }
  spreader.spread(spreader.held.map(node => {
    shade_values[@kept[node] else panic("the spreader holds the kept nodes")]
  }))
}

pub fn Sketch.restore(self) -> Picture { @restore_beside([]) }

// Returns the restored picture, with these samples after each of its rows.
pub fn Sketch.restore_beside(self, extra: [u8]) -> Picture {
  (size, height) = (3 * @lattice.width + extra.size, @lattice.height)
  colors = @spread_colors()
  enlarger = Enlarger.new(@lattice, colors)

  // Writing a PNG takes another byte for each row, and would otherwise have to move the picture.
  var samples = List.filled((size + 1) * height, u8(0))
  samples.truncate(size * height)
  samples.parallel_chunks(size * @lattice.band_height(), (start, edit band) => {
    top = start / size
    @each_row(enlarger, top, top + band.size / size, (y, row) => {
      edit line = band.chunk(y - top, size)
      line[..row.size].copy_from(row)
      line[row.size..].copy_from(extra)
    })
  })

  Picture { width: size / 3, height, samples }
}

// Calls `visit` with each row of one band of the restored picture. Essential pixels are laid on top
// and don't spread, so that a marked label stays crisp.
pub inline fn Sketch.each_row(
  self,
  enlarger: Enlarger,
  top: Size,
  bottom: Size,
  visit: fn(Size, [u8]),
) {
  width = @lattice.width
  var next = @essentials.partition_point(essential => essential.position < top * width)
  var band = Band.new(enlarger, top), row = List.filled(3 * width, u8(0))
  for y in top..bottom {
    band.fill_row(y, edit row)
    while @essentials.get(next) is some(essential) and essential.position < (y + 1) * width {
      row.chunk(essential.position - y * width, 3).copy_from(essential.color)
      next += 1
    }

    visit(y, row)
  }
}
