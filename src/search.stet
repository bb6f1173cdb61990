// Looks for the best file that fits the budget.
import ./judge { Best, Request }
import ./lattice { Lattice }
import ./palette
import ./picture { max_side }
import ./sketch { Sketch }
import ./sketch_file
import ./target { Target }

// Even a picture of one color, with the essential pixels on it, takes `needed` bytes.
pub data OverBudget { needed: Size }

pub fn best_file(request: Request) -> Best fails OverBudget {
  claim if succeeds { result.meets(request) }

  plain = plain_sketch(request)
  Best.of(request, plain) else fail OverBudget { needed: sketch_file.encode(plain).size }
}

// Returns the smallest sketch that the request allows, which has one color and no kept pixels.
fn plain_sketch(request: Request) -> Sketch {
  original = request.original
  lattice = Lattice { width: original.width, height: original.height, spacing: max_side }
  Sketch {
    lattice,
    palette: palette.choose(Target.of(original, lattice).averages(), 1),
    kept: List.filled(lattice.node_count(), none),
    essentials: request.essentials(),
  }
}
