// Decides which file is the best so far. The search may propose anything, but a file gets past here
// only by what the real decoder makes of its bytes.
import ./picture { Picture, squared_error }
import ./sketch { Essential, Sketch }
import ./sketch_file

// What the teacher asks for. The budget is in bytes, and `marked` has the essential positions, in
// order.
pub data Request { original: Picture, budget: Size, marked: List<Size> }

pub fn Request.essentials(self) -> List<Essential> {
  @marked.map(position => Essential { position, color: @original.color(position) })
}

// Returns what the pupils will see.
pub fn restored_from(file: [u8]) -> Picture {
  (sketch_file.decode(file) catch _ { panic("the encoder's own file can be read") }).restore()
}

pub type Best { pub readonly file: List<u8>, pub readonly error: Int }

// Whether the file fits the budget and keeps the marked pixels, and its error is the measured one.
pub spec fn Best.meets(self, request: Request) -> Bool {
  @file.size <= request.budget
    and keeps_marked(restored_from(@file), request)
    and @error == squared_error(restored_from(@file).samples, request.original.samples)
}

pub spec fn keeps_marked(restored: Picture, request: Request) -> Bool {
  every position in request.marked { restored.color(position) == request.original.color(position) }
}

// Returns none if the sketch's file is over the budget.
pub fn Best.of(request: Request, sketch: Sketch) -> Best? {
  claim (result is none) == (sketch_file.encode(sketch).size > request.budget)
  claim if result is some(best) {
    best.file == sketch_file.encode(sketch) and best.meets(request)
  }

  file = sketch_file.encode(sketch)
  if file.size > request.budget { return none }

  restored = restored_from(file)
  for position in request.marked {
    if restored.color(position) != request.original.color(position) {
      panic("every sketch has the request's essential pixels")
    }
  }

  Best { file, error: squared_error(restored.samples, request.original.samples) }
}

// Keeps the sketch if it fits and has less error, and returns whether it did.
pub fn Best.offer(edit self, request: Request, sketch: Sketch) -> Bool {
  claim if result { @error < old @error and @meets(request) } else { identical(self, old self) }

  offered = Best.of(request, sketch) else return false
  if offered.error >= @error { return false }
  self = offered
  true
}

pub fn Best.sketch(self) -> Sketch {
  sketch_file.decode(@file) catch _ { panic("the encoder's own file can be read") }
}
