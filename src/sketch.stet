// All that a file holds of a picture, and how the picture is restored from it.
import parallel
import ./lattice { Band, Enlarger, Lattice, Planes, enlarged }
import ./layer { Layer, Stroke, drawn_at }
import ./picture { Color, Picture }
import ./spread { Spreader }

pub const max_colors = 256

pub type Palette = List<Color> where 1 <= it.size <= max_colors

// The file format's versions differ only in how many extra cycles a spread may take to settle, and
// in whether there's a place for ink.
pub table Version | number: u8 | extra_cycles: Size | holds_ink: Bool {
  first           | 1          | 0                  | false
  settling        | 2          | 60                 | false
  inked           | 3          | 60                 | true
}

pub data Sketch {
  lattice: Lattice,
  palette: Palette,
  kept: List<u8?>,  // for each node, its color's place in the palette, or none if it isn't kept
  essentials: Layer = Layer.empty(),  // the pixels that the teacher marked, in their own colors
  inked: Layer = Layer.empty(),  // the pixels that the inks take, in the inks' colors
  version: Version = :settling,
} where version.holds_ink or inked.rows.is_empty()

// Returns the sketch in the oldest version that can hold it.
pub fn Sketch.in_oldest_version(take self) -> Sketch {
  if @version.holds_ink { self } else { Sketch { ..self, version: :first } }
}

pub fn Sketch.kept_count(self) -> Size { @kept.count(shade => shade is not none) }

pub fn Sketch.kept_nodes(self) -> List<Size> {
  // Storing every node and counting only the kept ones needs no branch.
  var nodes = List<Size>(), block = [Size(0); 256]
  for start in 0..@kept.size by 255 {
    var count = u8(0)
    shades = @kept[start..min(start + 255, @kept.size)]
    for i, shade in shades {
      block[count] = start + i
      count += u8(shade is not none)
    }

    nodes.extend(block[..count])
  }

  nodes
}

pub fn Sketch.spreader(self) -> Spreader {
  Spreader.new(@lattice.columns(), @lattice.rows(), @kept_nodes())
}

// Returns the red, green and blue of every node. With no kept pixels, they're all the first color.
pub fn Sketch.spread_colors(self) -> Planes {
  spreader = @spreader()
  parallel.filled_by(3, channel => @spread(spreader, @palette.map(color => color[channel])))
}

// Returns the value of every node, given one for each shade.
pub fn Sketch.spread(self, spreader: Spreader, shade_values: [u8]) -> List<F32> {
  if spreader.held.is_empty() { return List.filled(@kept.size, F32(shade_values[0])) }
  held_values = spreader.held.map(node => {
    shade_values[@kept[node] else panic("the spreader holds the kept nodes")]
  })

  spreader.spread(held_values, @version.extra_cycles)
}

// The samples of the picture that's restored from these colors of the nodes.
pub spec fn Sketch.samples(self, colors: Planes) -> [u8] {
  claim result.size == 3 * @lattice.width * @lattice.height

  size = 3 * @lattice.width
  range_list(0, size * @lattice.height).map(at => @sample(colors, at / size, at % size))
}

// Inked and then essential pixels are laid on top and don't spread, so that a label stays crisp.
pub spec fn Sketch.sample(self, colors: Planes, y: Int, i: Int) -> u8 {
  if not (0 <= y < @lattice.height and 0 <= i < 3 * @lattice.width) { return 0 }
  top = drawn_at(@essentials.strokes(y), i / 3) else drawn_at(@inked.strokes(y), i / 3)
  if top is some(color) { color[i % 3] } else { enlarged(@lattice, colors, y, i) }
}

// Whether rows of `size` samples each start with a row of the restored picture, from row `top` on.
pub spec fn Sketch.starts_rows(self, colors: Planes, rows: [u8], size: Int, top: Int) -> Bool {
  size > 0 and every at in 0..rows.size {
    if at % size < 3 * @lattice.width { rows[at] == @sample(colors, top + at / size, at % size) }
  }
}

pub fn Sketch.restore(self) -> Picture {
  claim result.width == @lattice.width and result.height == @lattice.height
  claim result.samples == @samples(@spread_colors())

  @restore_beside([])
}

// Returns the restored picture, with these samples after each of its rows.
pub fn Sketch.restore_beside(self, extra: [u8]) -> Picture {
  claim 3 * result.width == 3 * @lattice.width + extra.size and result.height == @lattice.height
  claim @starts_rows(@spread_colors(), result.samples, 3 * result.width, 0)

  (size, height) = (3 * @lattice.width + extra.size, @lattice.height)
  colors = @spread_colors()
  enlarger = Enlarger.new(@lattice, colors)

  // Writing a PNG takes another byte for each row, and would otherwise have to move the picture.
  var samples = List.filled((size + 1) * height, u8(0))
  samples.truncate(size * height)
  band_height = @lattice.band_height()
  samples.parallel_chunks(size * band_height, (start, edit rows) => {
    invariant @starts_rows(colors, samples[..min(start, samples.size)], size, 0)

    proof whole_rows(start, rows.size, size, band_height, height)
    @fill_band(enlarger, start / size, extra, edit rows)
  })

  Picture { width: size / 3, height, samples }
}

fn Sketch.fill_band(self, enlarger: Enlarger, top: Size, extra: [u8], edit rows: [u8]) {
  proved require enlarger.lattice == @lattice
  proved require rows.size % (3 * @lattice.width + extra.size) == 0
  claim @starts_rows(enlarger.colors, rows, 3 * @lattice.width + extra.size, top)

  row_size = 3 * @lattice.width
  size = row_size + extra.size
  var band = Band.new(enlarger, top)
  for y in 0..rows.size / size {
    invariant @starts_rows(enlarger.colors, rows[..y * size], size, top)

    edit line = rows.chunk(y, size)
    @fill_row(edit band, top + y, edit line[..row_size])
    line[row_size..].copy_from(extra)
  }
}

// Fills in a band's next row of the restored picture.
pub fn Sketch.fill_row(self, edit band: Band, y: Size, edit row: [u8]) {
  proved require band.enlarger.lattice == @lattice
  claim identical(band.enlarger, old band.enlarger)
  claim y < @lattice.height and row.size == 3 * @lattice.width
  claim every i in 0..row.size { row[i] == @sample(band.enlarger.colors, y, i) }

  band.fill_row(y, edit row)
  draw_strokes(@inked.row(y), edit row)
  draw_strokes(@essentials.row(y), edit row)
}

pub fn draw_strokes(strokes: [Stroke], edit row: [u8]) {
  claim every i in 0..row.size {
    row[i] == if drawn_at(strokes, i / 3) is some(color) { color[i % 3] } else { (old row)[i] }
  }

  for stroke in strokes {
    spec before = row
    for x in Int(stroke.start)..stroke.end {
      invariant every i in 0..row.size {
        row[i] == if stroke.start <= i / 3 < x { stroke.color[i % 3] } else { before[i] }
      }

      row.chunk(x, 3).copy_from(stroke.color)
    }
  }
}

// A picture that's cut into bands is cut between its rows.
proof fn whole_rows(start: Int, length: Int, size: Int, band_height: Int, height: Int) {
  require size > 0, band_height > 0, start >= 0, start % (size * band_height) == 0
  require start < size * height, length == min(size * band_height, size * height - start)
  claim start % size == 0 and length % size == 0
}
