// What the teacher asks for (`Request`), and the check that a file meets it (`Best`). The search
// may propose anything, but a file gets past here only by what the real decoder makes of its bytes.
//
// That check restores the whole picture, so it's kept for the few files that might be sent. A trial
// compares its hundreds of files by `Standing` (standing.stet), which checks only size and error.
import ./cover { hidden_by, is_covered }
import ./lattice { Lattice }
import ./layer { Layer, Stroke }
import ./picture { Picture, exact_error, is_gray, squared_error }
import ./sketch { Palette, Sketch, Version }
import ./sketch_file

// What the teacher asks for. The budget is in bytes, and `marked` has the essential positions, in
// order. `inked` has the pixels that the inks take.
pub data Request {
  original: Picture,
  budget: Size,
  marked: List<Size>,
  inked: Layer = Layer.empty(),
  is_gray: Bool = false,  // whether no restored pixel may have color
}

pub fn Request.essentials(self) -> Layer {
  var rows = List.filled(@original.height, List<Stroke>())
  for position in @marked {
    (x, y) = (u16(position % @original.width), position / @original.width)
    layer.add(edit rows[y], Stroke { start: x, end: x + 1, color: @original.color(position) })
  }

  Layer.of(rows)
}

// Returns a sketch of these kept pixels, with the request's essential and inked ones on top.
pub fn Request.sketch(
  self,
  lattice: Lattice,
  take palette: Palette,
  take kept: List<u8?>,
) -> Sketch {
  version: Version = if @inked.is_empty() { :settling } else { :inked }
  Sketch { lattice, palette, kept, essentials: @essentials(), inked: @inked, version }
}

pub fn sketch_in(file: [u8]) -> Sketch {
  sketch_file.decode(file) catch _ { panic("the encoder's own file can be read") }
}

// Returns what the pupils will see.
pub fn restored_from(file: [u8]) -> Picture { sketch_in(file).restore() }

// Whether what the pupils will see is this far from the original.
pub spec fn has_error(file: [u8], request: Request, error: Int) -> Bool {
  if restored_from(file) returns restored {
    error == exact_error(restored.samples, request.original.samples)
  }
}

// A file that meets the request, and its error over the whole picture.
pub type Best {
  pub readonly request: read Request,
  pub readonly file: List<u8>,
  pub readonly error: Int,
}
  claim @file.size <= @request.budget
  claim if restored_from(@file) returns restored { is_faithful(restored, @request) }
  claim if @request.is_gray and restored_from(@file) returns restored { is_all_gray(restored) }
  claim has_error(@file, @request, @error)

// Whether the picture has the original's shape, its exact samples at every marked pixel, and the
// ink's at every inked one.
pub spec fn is_faithful(restored: Picture, request: Request) -> Bool {
  original = request.original
  restored.width == original.width
    and restored.height == original.height
    and every position in request.marked {
      3 * position + 2 < original.samples.size
        and restored.samples[3 * position] == original.samples[3 * position]
        and restored.samples[3 * position + 1] == original.samples[3 * position + 1]
        and restored.samples[3 * position + 2] == original.samples[3 * position + 2]
    }
    and shows_ink(restored, request.inked)
}

spec fn shows_ink(restored: Picture, inked: Layer) -> Bool {
  every y, row in inked.rows {
    every stroke in row {
      every x in stroke.start..stroke.end {
        restored.color_at(y * restored.width + x) == stroke.color
      }
    }
  }
}

fn check_ink(restored: Picture, inked: Layer) {
  claim shows_ink(restored, inked)

  for y, row in inked.rows {
    for stroke in row {
      for x in stroke.start..stroke.end {
        if restored.color(y * restored.width + x) != stroke.color {
          panic("every sketch has the request's ink")
        }
      }
    }
  }
}

pub spec fn is_all_gray(restored: Picture) -> Bool {
  every position in 0..restored.width * restored.height { is_gray(restored.color_at(position)) }
}

fn check_gray(restored: Picture) {
  claim is_all_gray(restored)

  for position in 0..restored.pixel_count() {
    if not is_gray(restored.color(position)) { panic("a gray request's sketches are gray") }
  }
}

// Whether a pixel that's neither essential nor inked is changed only if another has another color.
pub spec fn keeps_sole_color(restored: Picture, request: Request) -> Bool {
  original = request.original
  every at in 0..original.width * original.height {
    is_covered(original.width, request.marked, request.inked, at)
      or restored.color_at(at) == original.color_at(at)
      or any other in 0..original.width * original.height {
        not is_covered(original.width, request.marked, request.inked, other)
          and original.color_at(other) != original.color_at(at)
      }
  }
}

// This is only for the file that's sent, since a trial may do worse than the smallest file.
pub fn Best.check_sole_color(self) {
  claim if restored_from(@file) returns restored { keeps_sole_color(restored, @request) }

  original = @request.original
  is_hidden = hidden_by(original, @request.marked, @request.inked)
  sole = original.color(is_hidden.find(false) else return)
  for at in 0..is_hidden.size {
    if not is_hidden[at] and original.color(at) != sole { return }
  }

  restored = restored_from(@file)
  for at in 0..is_hidden.size {
    if not is_hidden[at] and restored.color(at) != sole {
      panic("the smallest file has the one color")
    }
  }
}

// Returns none if the file is over the budget.
pub fn Best.of(request: read Request, take file: List<u8>) -> Best? {
  from request
  claim (result is none) == (file.size > request.budget)
  claim if result is some(best) { best.file == file and best.request == request }

  if file.size > request.budget { return none }

  restored = restored_from(file)
  if restored.width != request.original.width or restored.height != request.original.height {
    panic("every sketch has the original's shape")
  }

  for position in request.marked {
    if restored.color(position) != request.original.color(position) {
      panic("every sketch has the request's essential pixels")
    }
  }

  check_ink(restored, request.inked)
  if request.is_gray { check_gray(restored) }
  Best { request, file, error: squared_error(restored.samples, request.original.samples) }
}

// Keeps the file if it fits and has less error, and returns whether it did.
pub fn Best.offer(edit self, take file: List<u8>) -> Bool {
  claim @request == old @request
  claim if result { @file == file and @error < old @error } else { identical(self, old self) }
  claim if file.size <= @request.budget {
    restored_from(file) returns _
      and @error
        == min(old @error, exact_error(restored_from(file).samples, @request.original.samples))
  }

  offered = Best.of(@request, file) else return false
  if offered.error >= @error { return false }
  self = offered
  true
}

pub fn Best.sketch(self) -> Sketch { sketch_in(@file) }
