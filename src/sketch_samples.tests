// Generated sketches, for the tests of several modules.
import ./lattice { Lattice }
import ./layer_samples { Blot, blotted, layer_of }
import ./picture { Color }
import ./sketch { Sketch, Version }

pub type Small = Int where 1 <= it <= 14

pub data Recipe {
  width: Small,
  height: Small,
  spacing: Small,
  first_color: Color,
  colors: List<Color>,
  kept: List<(u8, u8)>,             // a node and a shade
  runs: List<(u8, Small, Color?)>,  // of essential pixels, in one color or in many
  blots: List<Blot> = [],           // of ink, if the version holds any
  version: Version = :settling,
}

pub fn Recipe.sketch(self) -> Sketch {
  lattice = Lattice { width: @width, height: @height, spacing: 1 + @spacing % 4 }
  palette = [@first_color].list() + @colors.first_items(255)
  var kept = List<u8?>.filled(lattice.node_count(), none)
  for (node, shade) in @kept { kept[Int(node) % kept.size] = u8(Int(shade) % palette.size) }

  Sketch {
    lattice,
    palette,
    kept,
    essentials: layer_of(@width, @marked()),
    inked: layer_of(@width, @inked()),
    version: @version,
  }
}

pub fn Recipe.marked(self) -> List<Color?> {
  var pixels = List<Color?>.filled(@width * @height, none)
  for (start, length, color) in @runs {
    for at in Int(start)..Int(start) + length {
      pixels[at % pixels.size] = color else [u8.wrap(at * 90), 255, u8.wrap(at / 3)]
    }
  }

  pixels
}

pub fn Recipe.inked(self) -> List<Color?> {
  blotted(@width, @height, if @version.holds_ink { @blots } else { [] })
}
