type Near = Int where 0 <= it <= 6
type Length = Int where 1 <= it <= 4

test "areas are read from text" {
  expect Area.read("3,4") == Area { left: 3, top: 4, width: 1, height: 1 }
  expect Area.read("0,1,20,30") == Area { left: 0, top: 1, width: 20, height: 30 }
  expect Area.read(each("", "3", "1,2,3", "1,2,0,4", "-1,2", "1,2,", "1,99999999999999999999"))
    is none
}

test "a pixel is marked if any area or the mask has it" (
  boxes: List<(Near, Near, Length, Length)>,
  painted: List<Near>,
) {
  areas =
    boxes.first_items(3).map(((left, top, width, height)) => Area { left, top, width, height })
  original = Picture.filled(8, 7, [9, 9, 9])
  var mask = Picture.filled(8, 7, white)
  for position in painted { mask.paint(9 * position, [255, 255, 254]) }

  if areas.first_where(area => area.left + area.width > 8 or area.top + area.height > 7)
      is some(bad) {
    expect positions(original, areas, [mask]) fails Problem.outside(bad)
    return
  }

  if painted.is_empty() {
    expect positions(original, areas, [mask]) fails Problem.blank_mask(0)
  }

  masks: List<Picture> = if painted.is_empty() { [] } else { [mask] }
  marked = positions(original, areas, masks)
  expect marked.is_sorted()
  for position in 0..56 {
    (x, y) = (position % 8, position / 8)
    is_in_area =
      areas.any(area => 0 <= x - area.left < area.width and 0 <= y - area.top < area.height)
    is_painted = painted.any(step => 9 * step == position)
    expect marked.count(other => other == position) == Int(is_in_area or is_painted)
  }
}

test "a mask of another shape is refused" {
  expect positions(Picture.filled(2, 3, white), [], [Picture.filled(3, 2, white)]) fails :mask_size
  masks = [Picture.filled(2, 3, white), Picture.filled(2, 4, white)]
  expect positions(Picture.filled(2, 3, white), [], masks) fails :mask_size
}
