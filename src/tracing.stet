// Traces a drawing in flat colors, by keeping the pixels on both sides of every edge.
//
// Each area is then fenced in by its own color, so it comes back as it was, however small or pale
// it is. An edge takes a few bits for each pixel of its length.
import ./background { Background, paper_of }
import ./cover { hidden_by }
import ./judge { Best, Request, restored_from }
import ./lattice { Lattice }
import ./layer { drawn_at }
import ./picture { Color, Picture }
import ./sketch { Sketch }
import ./sketch_file
import ./standing { Standing }

// The largest picture that's traced, since each pixel is a node, which takes time and memory.
const max_pixels = 1 << 22

// How many shades a tracing may be off by, at any pixel.
const max_miss = 2

// Spreading stops a little short of plain averaging, so the inside of an outline can tint the paper
// by a shade. Each style here takes more bytes than the last, and leaves less to spreading. A solid
// one leaves only paper, which comes out exact if the first kept pixel is paper too.
table Style | is_solid: Bool | has_frame: Bool {
  outline   | false          | false
  solid     | true           | false
  framed    | true           | true
}

// Whether the pupils get every pixel that isn't inked within two shades. This is the promise that
// `max_miss` has to keep, so it has a number of its own.
pub spec fn is_close(file: [u8], request: Request) -> Bool {
  if restored_from(file) returns restored { is_within(restored, request, 2) }
}

spec fn is_within(restored: Picture, request: Request, shades: Int) -> Bool {
  every y in 0..request.original.height { is_row_within(restored, request, y, shades) }
}

spec fn is_row_within(restored: Picture, request: Request, y: Int, shades: Int) -> Bool {
  size = 3 * request.original.width
  every i in 0..size {
    at = y * size + i
    drawn_at(request.inked.strokes(y), i / 3) is not none
      or (0 <= at < min(restored.samples.size, request.original.samples.size)
        and -shades <= Int(restored.samples[at]) - request.original.samples[at] <= shades)
  }
}

// Returns the tracing to send, or none if the picture is too large or `file_for` finds none.
pub fn best_for(request: read Request) -> Best? {
  from request
  claim if result is some(best) { best.request == request and is_close(best.file, request) }
  claim if request.original.is_small_enough_for_details() and file_for(request) returns traced {
    if traced is some(file) { result is some(best) and best.file == file }
  }

  if request.original.pixel_count() > max_pixels { return none }
  Best.of(request, try file_for(request)) else panic("a tracing fits")
}

// Returns the closest tracing that fits the budget, or none if there's none that's close enough.
pub fn file_for(request: Request) -> List<u8>? {
  claim if result is some(file) { file.size <= request.budget and is_close(file, request) }

  var closest: List<u8>? = none, least_miss = Int.max_value()
  for style in Style.all {
    invariant if closest is some(file) { file.size <= request.budget and is_close(file, request) }

    traced = sketch_of(request, style) else break
    file = (Standing.of(request, sketch_file.encode(traced)) else break).file_to_send()
    miss = largest_miss(restored_from(file), request)
    if miss <= max_miss and miss < least_miss { (closest, least_miss) = (file, miss) }
    if miss == 0 { break }
  }

  closest
}

// Returns how far the furthest sample is from the original's, or from its ink's if it has one.
fn largest_miss(restored: Picture, request: Request) -> Int {
  require restored.width == request.original.width
  claim is_within(restored, request, result)

  var largest = 0
  for y in 0..request.original.height {
    var wanted = copy request.original.row(y)
    sketch.draw_strokes(request.inked.row(y), edit wanted)
    for i, sample in restored.row(y) { largest = max(largest, (Int(sample) - wanted[i]).abs()) }
  }

  largest
}

// Returns none if the picture has no edge, or more colors than a palette can hold.
fn sketch_of(request: Request, style: Style) -> Sketch? {
  is_hidden = hidden_by(request.original, request.marked, request.inked)
  paper = paper_of(request.original, is_hidden)
  page = flat_background(request.original, is_hidden, paper)
  (width, height) = (request.original.width, request.original.height)
  var shades = Map<Color, u8>(), kept = List<u8?>.filled(width * height, none)
  for y in 0..height {
    (above, row, below) = (page.row(max(y - 1, 0)), page.row(y), page.row(min(y + 1, height - 1)))
    for x in 0..width {
      color = color_in(row, x)
      is_edge = color_in(above, x) != color
        or color_in(below, x) != color
        or color_in(row, max(x - 1, 0)) != color
        or color_in(row, min(x + 1, width - 1)) != color
      is_border = x == 0 or y == 0 or x + 1 == width or y + 1 == height
      if is_edge or (style.is_solid and color != paper) or (style.has_frame and is_border) {
        if not shades.has(color) { shades[color] = try u8.of(shades.size) }
        kept[y * width + x] = shades.get(color)
      }
    }
  }

  if shades.size < 2 { return none }
  request.sketch(Lattice { width, height, spacing: 1 }, shades.keys(), kept)
}

// Paints over the hidden pixels in flat colors, which add few edges to trace. Each hidden stretch
// of a row gets the color that's at both its ends, or else the paper's.
fn flat_background(original: read Picture, is_hidden: [Bool], paper: Color) -> Background {
  from original

  Background.painted_by(original, is_hidden, (_, hidden, edit row) => {
    var end: Size = 0
    while hidden[end..].find(true) is some(gap) {
      start = end + gap
      end = start + (hidden[start..].find(false) else hidden.size - start)
      is_between =
        start > 0 and end < hidden.size and color_in(row, start - 1) == color_in(row, end)
      color = if is_between { color_in(row, end) } else { paper }
      for x in start..end { row.chunk(x, 3).copy_from(color) }
    }
  })
}

inline fn color_in(row: [u8], x: Size) -> Color { [row[3 * x], row[3 * x + 1], row[3 * x + 2]] }
