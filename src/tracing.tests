import ./layer_samples { Blot, blotted, covered_by, layer_of }
import ./picture { white }
import ./plain/judge as plain_judge
import ./plain/sketch_file as plain_file
import ./plain/tracing as plain

type Length = Int where 1 <= it <= 30

// A white page with some shapes in flat colors, and with marks and ink over them.
data Drawing { width: Length, height: Length, shapes: List<Blot>, marks: Blot?, inks: List<Blot> }

fn Drawing.inked(self) -> List<Color?> {
  var inked = blotted(@width, @height, @inks.first_items(2))
  for position in @marked() { inked[position] = none }
  inked
}

fn Drawing.marked(self) -> List<Size> { covered_by(@width, @height, [@marks else return []]) }

fn Drawing.request(self, budget: Size) -> Request {
  samples = blotted(@width, @height, @shapes).flat_map(color => (color else white).list())
  original = Picture { width: @width, height: @height, samples }
  Request { original, budget, marked: @marked(), inked: layer_of(@width, @inked()) }
}

fn Drawing.plain_request(self, budget: Size) -> plain_judge.Request {
  plain_judge.Request { original: @request(0).original, budget, marked: @marked(), inked: @inked() }
}

fn letters(sketch: Sketch?) -> List<Text> {
  traced = sketch else return []
  traced.kept.chunks(traced.lattice.width).map(row => {
    row.map(shade => if shade is some(index) { "{index}" } else { "." }).join("")
  })
}

test "each style, worked by hand" {
  var original = Picture.filled(8, 5, white)
  for i in 0..9 { original.paint(8 * (1 + i / 3) + 2 + i % 3, [255, 0, 0]) }
  request = Request { original, budget: 0, marked: [] }
  expect letters(sketch_of(request, :outline))
    == ["..000...", ".01110..", ".01.10..", ".01110..", "..000..."]
  expect letters(sketch_of(request, :solid))
    == ["..000...", ".01110..", ".01110..", ".01110..", "..000..."]
  expect letters(sketch_of(request, :framed))
    == ["00000000", "001110.0", "001110.0", "001110.0", "00000000"]
}

test "a label on a colored panel adds nothing to trace" {
  var panel = Picture.filled(20, 8, white)
  for i in 0..48 { panel.paint(20 * (1 + i / 8) + 1 + i % 8, [0, 90, 200]) }
  var labeled = panel
  for position in [64, 65, 84, 75] { labeled.paint(position, [0, 0, 0]) }
  expect letters(
    sketch_of(Request { original: labeled, budget: 0, marked: [64, 65, 75, 84] }, :outline)
  ) == letters(sketch_of(Request { original: panel, budget: 0, marked: [] }, :outline))
}

test "a tracing has from 2 to 256 colors" {
  count = each(1, 2, 256, 257)
  samples = List.filled_by(count, i => i).flat_map(i => [u8.wrap(i), u8(i / 256), 0].list())
  request = Request {
    original: Picture { width: count, height: 1, samples },
    budget: 0,
    marked: [],
  }

  expect sketch_of(request, each(Style.all))?.palette.size
    == if 2 <= count <= 256 { count } else { none }
}

test "a traced drawing comes back within a shade, and is the plain version's" (drawing: Drawing) {
  (request, style) = (drawing.request(0), each(Style.all))
  traced = sketch_of(request, style)
  expected = plain.sketch_of(drawing.plain_request(0), plain.Style.all[Int(style)])
  expect traced.map(found => sketch_file.encode(found))
    == expected.map(found => plain_file.encode(found))

  restored = (traced else return).restore()
  for position, ink in drawing.inked() {
    for channel, sample in ink else request.original.color(position) {
      expect (Int(restored.color(position)[channel]) - sample).abs() <= 1
    }
  }
}

test "the tracing that's sent is the plain version's, at any budget" (drawing: Drawing, room: u8) {
  budget = each(20 + Int(room), 5000)
  expect file_for(drawing.request(budget)) == plain.best_for(drawing.plain_request(budget))?.file
}

test "a dot whose outline would tint the paper is sent exactly, even in the first corner" {
  corner = each(0, 300 * 7 + 7)
  var original = Picture.filled(300, 200, white)
  for i in 0..25 { original.paint(corner + 300 * (i / 5) + i % 5, [0, 0, 255]) }
  request = Request { original, budget: 2000, marked: [] }
  expect sketch_of(request, :outline)?.restore() != original
  expect restored_from(file_for(request) else panic("it fits")) == original
}
