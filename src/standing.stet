// A trial's best file so far, which gives way only to one that fits and has less error.
//
// It measures what the decoder reads from the file, but a row at a time, with no whole picture. It
// keeps the sketch and its nodes' colors for the next draft. It doesn't check exact colors, so a
// file still has to become a `Best` (judge.stet) before it's sent.
import parallel
import ./judge { Request, has_error, restored_from, sketch_in }
import ./lattice { Band, Enlarger, Planes }
import ./picture { Picture, exact_error, squared_error }
import ./sketch { Sketch }
import ./sketch_file

pub type Standing {
  pub readonly request: read Request,
  pub readonly file: List<u8>,
  pub readonly sketch: Sketch,
  pub readonly colors: Planes,
  pub readonly error: Int,
}
  claim @file.size <= @request.budget
  claim has_error(@file, @request, @error)

// Returns none if the file is over the budget.
pub fn Standing.of(request: read Request, take file: List<u8>) -> Standing? {
  from request
  claim (result is none) == (file.size > request.budget)
  claim if result is some(standing) { standing.file == file and standing.request == request }

  if file.size > request.budget { return none }
  sketch = sketch_in(file)
  colors = sketch.spread_colors()
  error = error_of(sketch, colors, request.original)
  Standing { request, file, sketch, colors, error }
}

// Keeps the file if it fits and has less error.
pub fn Standing.offer(edit self, take file: List<u8>) {
  claim @request == old @request
  claim identical(self, old self) or (@file == file and @error < old @error)
  claim if file.size <= @request.budget and file != old @file {
    if restored_from(file) returns restored {
      @error <= exact_error(restored.samples, @request.original.samples)
    }
  }

  if file == @file { return }
  offered = Standing.of(@request, file) else return
  if offered.error < @error { self = offered }
}

// Returns the file in the oldest version if that makes no difference to its error, as it usually
// doesn't, so that a school with an older decoder can read it.
pub fn Standing.file_to_send(self) -> List<u8> {
  claim result.size <= @request.budget and has_error(result, @request, @error)

  older = Standing.of(@request, sketch_file.encode(@sketch.in_oldest_version()))
  if older is some(same) and same.error == @error { same.file } else { @file }
}

fn error_of(sketch: Sketch, colors: Planes, original: Picture) -> Int {
  require sketch.lattice.width == original.width, sketch.lattice.height == original.height
  claim result == exact_error(sketch.samples(colors), original.samples)

  enlarger = Enlarger.new(sketch.lattice, colors)
  height = sketch.lattice.band_height()
  errors = parallel.filled_by(original.height.ceil_div(height), band => {
    band_error(sketch, enlarger, original, band * height, min((band + 1) * height, original.height))
  })

  spec restored = sketch.samples(colors)
  prove every count in 0..errors.size + 1 {
    errors[..count].sum() == error_above(restored, original, min(count * height, original.height))
  }

  errors.sum()
}

fn band_error(
  sketch: Sketch,
  enlarger: Enlarger,
  original: Picture,
  top: Size,
  bottom: Size,
) -> Int {
  proved require enlarger.lattice == sketch.lattice and top <= bottom <= original.height
  proved require sketch.lattice.width == original.width and sketch.lattice.height == original.height
  claim result
    == error_above(sketch.samples(enlarger.colors), original, bottom)
      - error_above(sketch.samples(enlarger.colors), original, top)

  spec restored = sketch.samples(enlarger.colors)
  size = 3 * original.width
  var band = Band.new(enlarger, top), row = List.filled(size, u8(0)), error = 0
  for y in top..bottom {
    // So far it has the error of the band's rows above this one.
    invariant error == error_above(restored, original, y) - error_above(restored, original, top)

    sketch.fill_row(edit band, y, edit row)
    prove every i in 0..size { row[i] == restored[y * size + i] } by {
      prove (y * size + i) / size == y and (y * size + i) % size == i
    }

    proof picture.errors_add_up(restored, original.samples, y * size, y * size + size)
    error += squared_error(row, original.row(y))
  }

  error
}

// The error of the rows above row `y`.
spec fn error_above(restored: [u8], original: Picture, y: Int) -> Int {
  end = y * 3 * original.width
  if not (0 <= end <= min(restored.size, original.samples.size)) { return 0 }
  exact_error(restored[..end], original.samples[..end])
}
