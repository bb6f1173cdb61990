test "painting changes one pixel" {
  var picture = Picture.filled(2, 2, white)
  picture.paint(2, [1, 2, 3])
  expect picture.row(0) == [255, 255, 255, 255, 255, 255]
  expect picture.row(1) == [1, 2, 3, 255, 255, 255]
  expect picture.color(2) == [1, 2, 3] and picture.pixel_count() == 4
}

test "the error matches a plain sum" (pairs: List<(u8, u8)>) {
  expected = pairs.sum(((a, b)) => (Int(a) - Int(b)).pow(2))
  expect squared_error(pairs.map(pair => pair.0), pairs.map(pair => pair.1)) == expected
}

test "the largest differences don't overflow a block" {
  size = 100_001
  expect squared_error(List.filled(size, u8(0)), List.filled(size, u8(255))) == size * 255 * 255
}
