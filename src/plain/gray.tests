// A picture in shades of gray.
import ../picture { Picture }

pub fn grayed(original: Picture) -> Picture {
  var samples = List<u8>()
  for pixel in original.samples.chunks(3) {
    weighed = 299.0 * F64(pixel[0]) + 587.0 * F64(pixel[1]) + 114.0 * F64(pixel[2])
    shade = u8((weighed / 1000.0).round().to_int() else panic("it's from 0 to 255"))
    samples.extend([shade, shade, shade])
  }

  Picture { ..original, samples }
}
