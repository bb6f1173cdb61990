// All that a file holds of a picture, and how the picture is restored from it.
import ./lattice { Lattice }
import ../picture { Color, Picture }
import ./spread { Spreader }

pub const max_colors = 256

pub type Palette = List<Color> where 1 <= it.size <= max_colors

// A pixel that the teacher marked. It can be anywhere, and its color isn't rounded.
pub data Essential { position: Size, color: Color }

// The file format's versions differ only in how many extra cycles a spread may take to settle, and
// in whether there's a place for ink.
pub table Version | number: u8 | extra_cycles: Size | holds_ink: Bool {
  first           | 1          | 0                  | false
  settling        | 2          | 60                 | false
  inked           | 3          | 60                 | true
}

pub data Sketch {
  lattice: Lattice,
  palette: Palette,
  kept: List<u8?>,  // for each node, its color's place in the palette, or none if it isn't kept
  essentials: List<Essential>,  // in order of position
  inked: List<Color?> = [],  // for each pixel, its ink, in a version that holds any
  version: Version = :settling,
}

// Returns the sketch in the oldest version that can hold it.
pub fn Sketch.in_oldest_version(take self) -> Sketch {
  if @version.holds_ink { self } else { Sketch { ..self, version: :first } }
}

pub fn Sketch.kept_count(self) -> Size { @kept.count(shade => shade is not none) }

pub fn Sketch.kept_nodes(self) -> List<Size> {
  var nodes = List<Size>()
  for node, shade in @kept {
    if shade is not none { nodes.push(node) }
  }

  nodes
}

pub fn Sketch.spreader(self) -> Spreader {
  Spreader.new(@lattice.columns(), @lattice.rows(), @kept.map(shade => shade is not none))
}

// Returns the red, green and blue of every node. With no kept pixels, they're all the first color.
pub fn Sketch.spread_colors(self) -> List<List<F32>> {
  spreader = @spreader()
  List.filled_by(3, channel => {
    var values = @kept.map(shade => F32(@palette[shade else 0][channel]))
    spreader.spread(edit values, @version.extra_cycles)
    values
  })
}

// Inked and then essential pixels are laid on top and don't spread, so that a label stays crisp.
pub fn Sketch.restore(self) -> Picture {
  var restored = @lattice.enlarge(@spread_colors())
  for position, ink in @inked { restored.paint(position, ink else continue) }
  for essential in @essentials { restored.paint(essential.position, essential.color) }
  restored
}
