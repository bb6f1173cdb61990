// Chooses the few colors that kept pixels are rounded to.
import random { Rng }
import ../picture { Color }
import ./sketch { Palette, max_colors }
import ./target { Tone, tone_by }

// The palette is only a start, which the search tunes, so a sample and a few passes will do.
const max_samples = 1 << 15
const passes = 6

pub fn tone_of(color: Color) -> Tone { [F32(color[0]), F32(color[1]), F32(color[2])] }

pub fn rounded(tone: Tone) -> Color {
  var color = picture.white
  for channel in 0..3 {
    color[channel] = u8((tone[channel] + 0.5).to_int_clamped(0, 255))
  }

  color
}

pub fn squared_distance(tone: Tone, color: Color) -> F32 {
  var total = F32(0)
  for channel in 0..3 {
    difference = tone[channel] - F32(color[channel])
    total += difference * difference
  }

  total
}

pub fn nearest(colors: [Color], tone: Tone) -> u8 {
  u8(colors.find_min_by(color => squared_distance(tone, color)) else panic("a palette has a color"))
}

// If there are too many tones to look at, a stretch of one color counts once. Otherwise nearly all
// of a page's samples would be its paper, and a small detail's color would never be seen.
fn sample_of(tones: [Tone], edit rng: Rng) -> List<Tone> {
  if tones.size <= max_samples { return rng.sample(tones, tones.size) }

  var changes = List<Tone>()
  for i, tone in tones {
    if i == 0 or rounded(tone) != rounded(tones[i - 1]) { changes.push(tone) }
  }

  rng.sample(changes, min(changes.size, max_samples))
}

// Returns at most `count` colors that are close to the tones, by k-means.
pub fn choose(tones: [Tone], count: Size) -> Palette {
  require tones.size > 0, 1 <= count <= max_colors

  var rng = random.new(1)
  samples = sample_of(tones, edit rng)

  // Each new color is drawn with a lean toward the samples that are furthest from those so far.
  var colors: List<Color> = [rounded(samples[0])]
  var misses = List.filled(samples.size, F64.infinity())
  while colors.size < count {
    for i, sample in samples {
      misses[i] =
        min(misses[i], F64(squared_distance(tone_of(rounded(sample)), colors[colors.size - 1])))
    }

    colors.push(rounded(samples[rng.weighted(misses) else break]))
  }

  for _ in 0..passes {
    for shade, group in samples.group_by(sample => nearest(colors, sample)) {
      colors[shade] = rounded(average(group))
    }
  }

  colors
}

fn average(tones: [Tone]) -> Tone {
  tone_by(channel => tones.sum(tone => tone[channel]) / F32(tones.size))
}
