// Traces a drawing in flat colors, by keeping the pixels on both sides of every edge.
import ./background { hidden_by, paper_of }
import ./judge { Best, Request }
import ./lattice { Lattice }
import ../picture { Color, Picture }
import ./sketch { Sketch, max_colors }
import ./spread { each_neighbor }

// A solid tracing also keeps all that isn't paper, and a framed one the picture's border too.
pub type Style = outline | solid | framed

// Returns the closest tracing that fits, if the picture isn't too large and no sample is over two
// shades off. A tie goes to the first, and the styles stop at one that doesn't fit.
pub fn best_for(request: read Request) -> Best? {
  from request

  if request.original.pixel_count() > 2048 * 2048 { return none }

  var wanted = copy request.original
  for position, ink in request.inked { wanted.paint(position, ink else continue) }

  var closest: Best? = none, least_miss = 3
  for style in Style.all {
    fitting = Best.of(request, sketch_of(request, style) else break) else break
    sent = Best.of(request, fitting.sketch_to_send()) else break
    restored = judge.restored_from(sent.file).samples
    miss =
      List.filled_by(restored.size, i => (Int(restored[i]) - wanted.samples[i]).abs()).max() else 0
    if miss < least_miss { (closest, least_miss) = (sent, miss) }
  }

  closest
}

// Returns none if the picture has no edge, or more colors than a palette can hold.
pub fn sketch_of(request: Request, style: Style) -> Sketch? {
  (width, height) = (request.original.width, request.original.height)
  is_hidden = hidden_by(request.original, request.marked, request.inked)
  paper = paper_of(request.original, is_hidden)
  page = flat_background(request.original, is_hidden, paper)
  var palette = List<Color>(), kept = List<u8?>.filled(width * height, none)
  for at in 0..kept.size {
    (color, x, y) = (page.color(at), at % width, at / width)
    var is_kept = style is :solid | :framed and color != paper
    if style is :framed and not (0 < x < width - 1 and 0 < y < height - 1) { is_kept = true }
    each_neighbor(at, width, kept.size, neighbor => {
      if page.color(neighbor) != color { is_kept = true }
    })

    if not is_kept { continue }
    palette.push_unique(color)
    if palette.size > max_colors { return none }
    kept[at] = u8(palette.find(color) else panic("it was just listed"))
  }

  if palette.size < 2 { return none }
  Sketch {
    lattice: Lattice { width, height, spacing: 1 },
    palette,
    kept,
    essentials: request.essentials(),
    inked: request.inked,
    version: if request.has_ink() { :inked } else { :settling },
  }
}

// A hidden pixel gets the color that shows on both its left and its right, or else the paper's.
fn flat_background(original: Picture, is_hidden: [Bool], paper: Color) -> Picture {
  var painted = original
  for position in 0..is_hidden.size {
    if not is_hidden[position] { continue }
    row = List<Size>.filled_by(original.width, x => position - position % original.width + x)
    left = row.last_where(at => at < position and not is_hidden[at]).map(at => original.color(at))
    right = row.first_where(at => at > position and not is_hidden[at]).map(at => original.color(at))
    painted.paint(position, if left == right { left else paper } else { paper })
  }

  painted
}
