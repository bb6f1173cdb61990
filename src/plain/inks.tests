// Which pixels the teacher's inks take.
import ../inks { Absent, Ink }
import ../picture { Color, Picture }

fn distance(one: Color, other: Color) -> Int {
  [0, 1, 2].map(channel => (Int(one[channel]) - other[channel]).abs()).max() else 0
}

// Returns each pixel's ink, if it has one.
pub fn apply(original: Picture, inks: [Ink], marked: [Size]) -> List<Color?> fails Absent {
  colors = List.filled_by(original.pixel_count(), position => original.color(position))
  for ink in inks {
    nearest = colors.sorted_by(color => distance(color, ink.color))[0]
    if distance(nearest, ink.color) > ink.tolerance { fail Absent { ink, nearest } }
  }

  List.filled_by(colors.size, position => {
    color = colors[position]
    takers = inks.filter(ink => distance(color, ink.color) <= ink.tolerance)
    winner = takers.sorted_by(ink => distance(color, ink.color)).first()?.color
    if marked.has(position) { none } else { winner }
  })
}
