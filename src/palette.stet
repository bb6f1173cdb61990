// Chooses the few colors that kept pixels are rounded to.
import random { Rng }
import ./picture { Color }
import ./sketch { Palette, max_colors }
import ./target { Tone, tone_by }
import ./vectors { Vector, lanes, vector_by }

// The palette is only a start, which the search tunes, so a sample and a few passes will do.
const max_samples = 1 << 15
const passes = 6

pub fn rounded_sample(value: F32) -> u8 { u8((value + 0.5).to_int_clamped(0, 255)) }

fn rounded(tone: Tone) -> Color {
  [rounded_sample(tone[0]), rounded_sample(tone[1]), rounded_sample(tone[2])]
}

pub fn squared_distance(tone: Tone, color: Color) -> F32 {
  var total = F32(0)
  for channel in 0..3 {
    difference = tone[channel] - F32(color[channel])
    total += difference * difference
  }

  total
}

// A palette's reds, greens and blues in vectors, padded with colors that are infinitely far away.
pub type Swatches { groups: List<[Vector; 3]> }

pub fn Swatches.of(colors: [Color]) -> Swatches {
  var groups = List.filled(colors.size.ceil_div(lanes), [[F32.infinity(); lanes]; 3])
  for shade, color in colors {
    for channel, sample in color { groups[shade / lanes][channel][shade % lanes] = F32(sample) }
  }

  Swatches { groups }
}

// Returns the shade that's nearest to the tone, or the first of them.
pub inline fn Swatches.nearest(self, tone: Tone) -> u8 {
  var least = [F32.infinity(); lanes], shades = [u32(0); lanes]
  for group, [reds, greens, blues] in @groups {
    first = u32(group * lanes)
    for k in 0..lanes {
      (red, green, blue) = (tone[0] - reds[k], tone[1] - greens[k], tone[2] - blues[k])
      distance = red * red + green * green + blue * blue
      shades[k] = if distance < least[k] { first +% u32(k) } else { shades[k] }
      least[k] = if distance < least[k] { distance } else { least[k] }
    }
  }

  var lowest = least
  for apart in [8, 4, 2, 1] {
    lowest =
      vector_by(k => if lowest[k ^ apart] < lowest[k] { lowest[k ^ apart] } else { lowest[k] })
  }

  var shade = u32(max_colors)
  for k in 0..lanes {
    shade = min(shade, if least[k] == lowest[k] { shades[k] } else { max_colors })
  }

  u8(shade)
}

// If there are too many tones to look at, a stretch of one color counts once. Otherwise nearly all
// of a page's samples would be its paper, and a small detail's color would never be seen.
fn sample_of(tones: [Tone], edit rng: Rng) -> List<Tone> {
  if tones.size <= max_samples { return rng.sample(tones, tones.size) }

  var changes = List<Tone>()
  for i, tone in tones {
    if i == 0 or rounded(tone) != rounded(tones[i - 1]) { changes.push(tone) }
  }

  rng.sample(changes, min(changes.size, max_samples))
}

// Returns at most `count` colors that are close to the tones, by k-means.
pub simd fn choose(tones: [Tone], count: Size) -> Palette {
  require tones.size > 0, 1 <= count <= max_colors

  var rng = random.new(1)
  samples = sample_of(tones, edit rng)

  // Each new color is drawn with a lean toward the samples that are furthest from those so far.
  var colors: List<Color> = [rounded(samples[0])]
  var misses = List.filled(samples.size, F64.infinity())
  channels = List.filled_by(3, channel => samples.map(sample => F32(rounded(sample)[channel])))
  (reds, greens) = (channels[0][..misses.size], channels[1][..misses.size])
  blues = channels[2][..misses.size]
  while colors.size < count {
    latest = colors[colors.size - 1]
    for i in 0..misses.size {
      miss = F64(squared_distance([reds[i], greens[i], blues[i]], latest))
      misses[i] = if miss < misses[i] { miss } else { misses[i] }
    }

    colors.push(rounded(samples[rng.weighted(misses) else break]))
  }

  for _ in 0..passes {
    swatches = Swatches.of(colors)
    var groups = List.filled(colors.size, Group {})
    for sample in samples {
      edit group = groups[swatches.nearest(sample)]
      group = Group {
        sum: tone_by(channel => group.sum[channel] + sample[channel]),
        size: group.size + 1,
      }
    }

    for shade, group in groups {
      if group.size == 0 { continue }
      colors[shade] = rounded(tone_by(channel => group.sum[channel] / F32(group.size)))
    }
  }

  colors
}

// The samples that are nearest to one color.
data Group { sum: Tone = [0.0; 3], size: Size = 0 }
