// A trial's best sketch so far, which gives way only to one with less error.
//
// It measures a sketch a row at a time, as the decoder would restore it, and keeps the nodes'
// colors for the next draft. The judge decodes the winner's real file.
import parallel
import ./lattice { Band, Enlarger, Planes }
import ./picture { Picture, squared_error }
import ./sketch { Sketch }

pub type Standing {
  original: read Picture,
  pub readonly sketch: Sketch,
  pub readonly colors: Planes,
  pub readonly error: Int,
}

pub fn Standing.of(original: read Picture, take sketch: Sketch) -> Standing {
  from original

  colors = sketch.spread_colors()
  error = error_of(sketch, colors, original)
  Standing { original, sketch, colors, error }
}

// Keeps the sketch if it has less error.
pub fn Standing.offer(edit self, take sketch: Sketch) {
  claim identical(self, old self) or @error < old @error

  if sketch == @sketch { return }
  offered = Standing.of(@original, sketch)
  if offered.error < @error { self = offered }
}

fn error_of(sketch: Sketch, colors: Planes, original: Picture) -> Int {
  enlarger = Enlarger.new(sketch.lattice, colors)
  height = sketch.lattice.band_height()
  errors = parallel.filled_by(original.height.ceil_div(height), band => {
    band_error(sketch, enlarger, original, band * height, min((band + 1) * height, original.height))
  })

  errors.sum()
}

fn band_error(
  sketch: Sketch,
  enlarger: Enlarger,
  original: Picture,
  top: Size,
  bottom: Size,
) -> Int {
  proved require enlarger.lattice == sketch.lattice

  var band = Band.new(enlarger, top), row = List.filled(3 * original.width, u8(0))
  var error = 0
  for y in top..bottom {
    invariant identical(band.enlarger, enlarger)

    sketch.fill_row(edit band, y, edit row)
    error += squared_error(row, original.row(y))
  }

  error
}
