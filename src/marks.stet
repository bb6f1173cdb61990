// The teacher's two ways to mark pixels as essential: rectangles, and a painted mask.
import ./picture { Color, Picture, white }
import ./spread { each_neighbor }

// Enough to smooth over lines and lettering.
const background_sweeps = 16

// Written as X,Y for one pixel, or as X,Y,WIDTH,HEIGHT. The top left pixel is 0,0.
pub data Area { left: Size, top: Size, width: Size, height: Size } where width > 0 and height > 0

pub Area is Shown {
  fn text(self) -> Text { "{@left},{@top},{@width},{@height}" }
}

pub Area is FromText {
  misfit = "must be X,Y or X,Y,WIDTH,HEIGHT"

  fn read(text: Str) -> Area? {
    var numbers = List<Size>()
    for part in text.split(',') { numbers.push(try Size.of(try part.parse_digits(10))) }
    match numbers {
      [left, top] => Area { left, top, width: 1, height: 1 }
      [left, top, width, height] if width > 0 and height > 0 => Area { left, top, width, height }
      else => none
    }
  }
}

pub type Problem = outside(Area) | mask_size

pub fn Problem.message(self) -> Text {
  match self {
    :outside(area) => "the essential area {area} isn't all inside the picture"
    :mask_size => "the mask isn't the same size as the picture"
  }
}

// Returns, in order, the position of each pixel that's in an area or isn't white in the mask.
pub fn positions(original: Picture, areas: [Area], mask: Picture?) -> List<Size> fails Problem {
  if mask is some(painted)
      and (painted.width != original.width or painted.height != original.height) {
    fail :mask_size
  }

  for area in areas {
    if area.left + area.width > original.width or area.top + area.height > original.height {
      fail :outside(area)
    }
  }

  var marked = List<Size>(), is_marked = List.filled(original.width, false)
  blank = white.repeat(original.width)
  for y in 0..original.height {
    is_marked.fill(false)
    if mask is some(painted) and painted.row(y) != blank {
      for x in 0..is_marked.size {
        is_marked[x] = painted.color(y * original.width + x) != white
      }
    }

    for area in areas {
      if area.top <= y < area.top + area.height { is_marked[area.left..][..area.width].fill(true) }
    }

    if not is_marked.has(true) { continue }
    for x in 0..is_marked.size {
      if is_marked[x] { marked.push(y * original.width + x) }
    }
  }

  marked
}

// A picture with its marked pixels painted over in the colors around them. The marked pixels go on
// top in the end, so the search aims for this, and wastes nothing on what they hide.
pub type Background {
  pub readonly original: read Picture,
  // a copy of each row that has a marked pixel, and nothing for the others
  painted: List<List<u8>>,
}

pub fn Background.of(original: read Picture, marked: [Size]) -> Background {
  from original

  var background = Background { original, painted: List.filled(original.height, []) }
  for position in marked {
    y = position / original.width
    if background.painted[y].is_empty() { background.painted[y].extend(original.row(y)) }
    if position > 0 { background.paint(position, background.color(position - 1)) }
  }

  for _ in 0..background_sweeps {
    for position in marked {
      var sums = [0; 3], count = 0
      each_neighbor(position, original.width, original.pixel_count(), neighbor => {
        for channel, sample in background.color(neighbor) { sums[channel] += sample }
        count += 1
      })

      if count == 0 { continue }
      var average = white
      for channel, sum in sums { average[channel] = u8((sum + count / 2) / count) }
      background.paint(position, average)
    }
  }

  background
}

pub fn Background.row(self, y: Size) -> [u8] {
  if @painted[y].is_empty() { @original.row(y) } else { @painted[y] }
}

fn Background.color(self, position: Size) -> Color {
  samples = @row(position / @original.width).chunk(position % @original.width, 3)
  [samples[0], samples[1], samples[2]]
}

fn Background.paint(edit self, position: Size, color: Color) {
  @painted[position / @original.width].chunk(position % @original.width, 3).copy_from(color)
}
