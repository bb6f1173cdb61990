import ./layer_samples { Blot, blotted, layer_of }
import ./picture { Color, Picture, squared_error }
import ./picture_samples { landscape }
import ./plain/judge as plain_judge
import ./plain/search as plain_search

fn error_of(best: Best, request: Request) -> Int {
  squared_error(judge.restored_from(best.file).samples, request.original.samples)
}

test "more rounds never give a worse picture, and the first ones give a better one" {
  request = Request { original: landscape(20, 14), budget: 60, marked: [] }
  errors = [0, 1, 2, 5].map(rounds => error_of(best_file(request, rounds), request))
  expect errors.reversed().is_sorted()
  expect errors[3] < errors[1] < errors[0]
}

type Tiny = Int where 1 <= it <= 7
type Budget = Int where 0 <= it <= 120

test "any request is refused with the budget that it needs, or met" (
  width: Tiny,
  height: Tiny,
  dabs: List<(u8, Color)>,
  marks_at: List<u8>,
  budget: Budget,
) {
  var original = landscape(width, height)
  for (at, color) in dabs { original.paint(Int(at) % (width * height), color) }

  marked: List<Size> =
    Set.of(marks_at.map(at => Int(at) % (width * height))).keys().sorted().map(at => at)
  request = Request { original, budget, marked }
  best = best_file(request, 1) catch over {
    expect over.needed > budget
    expect best_file(Request { ..request, budget: over.needed }, 0).file.size <= over.needed
    return
  }

  restored = sketch_file.decode(best.file).restore()
  expect best.file.size <= budget and best.error == error_of(best, request)
  for position in marked { expect restored.color(position) == original.color(position) }
}

test "a drawing of a few colors comes back exactly if there's room" {
  var original = Picture.filled(16, 12, [255, 255, 255])
  for i in 0..60 { original.paint(16 * (3 + i / 10) + 2 + i % 10, [200, 0, 0]) }
  for y in 0..12 { original.paint(17 * y, [0, 0, 90]) }
  expect best_file(Request { original, budget: each(200, 1 << 56), marked: [] }, 12).error == 0
}

fn expect_plain_answer(original: Picture, budget: Size, marked: List<Size>, rounds: Size) {
  plain = plain_search.best_file(plain_judge.Request { original, budget, marked }, rounds)
  request = Request { original, budget, marked }
  best = best_file(request, rounds)
  expect best.file == plain.file and best.error == plain.error
}

type Length = Int where 1 <= it <= 40

test "the search finds the plain search's file" (
  width: Length,
  height: Length,
  dabs: List<(u16, Color)>,
  room: u8,
) {
  set_time_limit(120s)
  var original = landscape(width, height)
  for (at, color) in dabs { original.paint(Int(at) % (width * height), color) }
  expect_plain_answer(original, 30 + Int(room) % 50, [width * height / 2], 1)
}

test "the search finds the plain search's file on a lattice that's larger than a window" {
  set_time_limit(120s)
  expect_plain_answer(landscape(70, 50), 90, [7, 8, 77, 78], 2)
}

test "every budget is nearly filled, and buys more than a picture of one color" {
  set_time_limit(120s)
  original = landscape(20, 14)
  flat = best_file(Request { original, budget: 17, marked: [] }, 0)
  for budget in 30..=50 {
    request = Request { original, budget, marked: [] }
    best = best_file(request, 1)
    expect budget - 2 <= best.file.size <= budget and error_of(best, request) < flat.error
  }
}

test "the search finds the plain search's file where only a finer lattice is sharp" {
  set_time_limit(120s)
  var original = Picture.filled(150, 120, [255, 255, 255])
  for x in 40..50 { original.paint(150 * 61 + x, [0, 0, 0]) }

  // With more shades in a corner than a palette can hold, the page can't be traced.
  (shade_count, budget): (Size, Size) = each((0, 65), (343, 80))
  for i in 0..shade_count {
    shade: Color = [u8(255 - i % 7), u8(255 - i / 7 % 7), u8(255 - i / 49)]
    original.paint(150 * (119 - i / 19) + i % 19, shade)
  }

  expect_plain_answer(original, budget, [], 0)
  expect best_file(Request { original, budget, marked: [] }, 0).sketch().lattice.spacing == 1
}

test "any ink is refused with the budget that it needs, or drawn as the plain search draws it" (
  width: Tiny,
  height: Tiny,
  blots: List<Blot>,
  room: u8,
) {
  set_time_limit(120s)
  original = landscape(2 * width, 2 * height)
  var inked = blotted(2 * width, 2 * height, blots)
  inked[1] = none
  request = Request { original, budget: 0, marked: [1], inked: layer_of(2 * width, inked) }
  var needed: Size = 0
  _ = best_file(request, 0) catch over { needed = over.needed }
  expect best_file(Request { ..request, budget: needed - 1 }, 0) fails OverBudget { .. }

  budget = needed + each(0, Int(room) % 40)
  met = Request { ..request, budget }
  best = best_file(met, 1)
  restored = sketch_file.decode(best.file).restore()
  expect best.file.size <= budget and restored.color(1) == original.color(1)
  for position, ink in inked { expect ink is none or restored.color(position) == ink }
  expect best.file
    == plain_search.best_file(plain_judge.Request { original, budget, marked: [1], inked }, 1).file
}

test "if all that's neither marked nor inked is one color, it comes back with no kept pixels" (
  width: Length,
  height: Length,
  color: Color,
  corner: (u8, u8),
  marks: List<Blot>,
  blots: List<Blot>,
  has_ink: Bool,
) {
  set_time_limit(120s)
  var original = Picture.filled(width, height, color), marked = List<Size>()
  var inked = blotted(width, height, if has_ink { blots.first_items(3) } else { [] })

  // An ink's tolerance may take pixels of other colors.
  for position, ink in inked {
    if ink is not none { original.paint(position, [9, 9, 9]) }
  }

  at_corner: List<Blot> = each([], [(0, 0, corner.0, corner.1, 1)])
  for position, label in blotted(width, height, at_corner + marks.first_items(3).list()) {
    original.paint(position, label else continue)
    marked.push(position)
    inked[position] = none
  }

  best = best_file(Request { original, budget: 5000, marked, inked: layer_of(width, inked) }, 0)
  restored = best.sketch().restore()
  expect best.sketch().kept_count() == 0
  for position, ink in inked {
    expect restored.color(position) == (ink else original.color(position))
  }
}
