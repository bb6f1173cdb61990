test "a stroke joins the last one only if it carries that on" {
  (red, blue): (Color, Color) = ([255, 0, 0], [0, 0, 255])
  var row = List<Stroke>()
  add(edit row, Stroke { start: 0, end: 1, color: red })
  add(edit row, Stroke { start: 1, end: 3, color: red })
  add(edit row, Stroke { start: 3, end: 4, color: blue })
  add(edit row, Stroke { start: 5, end: 6, color: blue })
  expect row.map(stroke => (stroke.start, stroke.end, stroke.color))
    == [(0, 3, red), (3, 4, blue), (5, 6, blue)]
}
