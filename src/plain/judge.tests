// Decides which file is the best so far. The search may propose anything, but a file gets past here
// only by what the real decoder makes of its bytes.
import ../picture { Color, Picture }
import ./error { squared_error }
import ./sketch { Essential, Sketch }
import ./sketch_file

// What the teacher asks for. The budget is in bytes, and `marked` has the essential positions, in
// order. `inked` has each pixel's ink, or is empty.
pub data Request { original: Picture, budget: Size, marked: List<Size>, inked: List<Color?> = [] }

pub fn Request.has_ink(self) -> Bool { @inked.any(ink => ink is not none) }

pub fn Request.essentials(self) -> List<Essential> {
  @marked.map(position => Essential { position, color: @original.color(position) })
}

// Returns what the pupils will see.
pub fn restored_from(file: [u8]) -> Picture {
  (sketch_file.decode(file) catch _ { panic("the encoder's own file can be read") }).restore()
}

// A file that meets the request, and its error over the whole picture.
pub type Best {
  pub readonly request: read Request,
  pub readonly file: List<u8>,
  pub readonly error: Int,
}

// Returns none if the sketch's file is over the budget.
pub fn Best.of(request: read Request, sketch: Sketch) -> Best? {
  from request

  file = sketch_file.encode(sketch)
  if file.size > request.budget { return none }

  restored = restored_from(file)
  if restored.width != request.original.width or restored.height != request.original.height {
    panic("every sketch has the original's shape")
  }

  for position in request.marked {
    if restored.color(position) != request.original.color(position) {
      panic("every sketch has the request's essential pixels")
    }
  }

  for position, ink in request.inked {
    if ink is some(color) and restored.color(position) != color {
      panic("every sketch has the request's ink")
    }
  }

  Best { request, file, error: squared_error(restored.samples, request.original.samples) }
}

// Keeps the sketch if it fits and has less error, and returns whether it did.
pub fn Best.offer(edit self, sketch: Sketch) -> Bool {
  offered = Best.of(@request, sketch) else return false
  if offered.error >= @error { return false }
  self = offered
  true
}

pub fn Best.sketch(self) -> Sketch {
  sketch_file.decode(@file) catch _ { panic("the encoder's own file can be read") }
}

// An older decoder can read the first version, which usually gives the same picture.
pub fn Best.sketch_to_send(self) -> Sketch {
  older = @sketch().in_oldest_version()
  if Best.of(@request, older)?.error == @error { older } else { @sketch() }
}
