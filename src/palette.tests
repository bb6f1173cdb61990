import ./plain/palette as plain

test "a picture with few colors gets exactly those" (first: Color, others: List<Color>) {
  colors = [first].list() + others.first_items(7)
  chosen = choose(colors.repeat(3).map(plain.tone_of), 8)
  expect Set.of(chosen) == Set.of(colors) and chosen.size == Set.of(colors).size
}

test "close colors share their average" {
  tones: [Tone] = [[0.0; 3], [4.0; 3], [200.0, 0.0, 0.0], [210.0, 0.0, 0.0]]
  expect Set.of(choose(tones, 2)) == Set<Color>.of([[2, 2, 2], [205, 0, 0]])
}

test "a tone beyond the range is rounded into it" {
  expect rounded([-9.0, 17.5, 300.0]) == [0, 18, 255]
}

type Count = Int where 1 <= it <= 40

test "it chooses the plain version's palette, and the same shades" (
  count: Count,
  size: u8,
  seed: u8,
) {
  var rng = random.new(seed)
  tones = List.filled_by(1 + Int(size), _ => tone_by(_ => 42.5 * F32(rng.below(7))))
  colors = choose(tones, count)
  expect colors == plain.choose(tones, count)

  twice = colors.repeat(2)
  for tone in tones {
    expect Swatches.of(twice).nearest(tone) == plain.nearest(twice, tone)
  }
}

test "a few colors are all chosen, however little of a large page they cover" (
  paper: Color,
  details: List<(u16, Color)>,
) {
  var page = List.filled(8 * max_samples, plain.tone_of(paper)), colors = Set<Color>.of([paper])
  for i, (at, color) in details.first_items(4) {
    page[4 * Int(at) + i] = plain.tone_of(color)
    colors.add(color)
  }

  chosen = choose(page, 5)
  expect Set.of(chosen) == colors and chosen == plain.choose(page, 5)
}
