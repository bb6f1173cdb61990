// Looks for the best file that fits the budget.
import random
import ./draft { Draft }
import ./judge { Best, Request }
import ./lattice { Lattice }
import ./palette
import ./picture { Side, max_side }
import ./placing
import ./sketch { Sketch, max_colors }
import ./sketch_file
import ./target { Target }

// Even a picture of one color, with the essential pixels on it, takes `needed` bytes.
pub data OverBudget { needed: Size }

pub fn best_file(request: Request) -> Best fails OverBudget {
  claim if succeeds { result.meets(request) }

  plain = plain_sketch(request)
  var best = Best.of(request, plain) else fail OverBudget { needed: sketch_file.encode(plain).size }

  room = request.budget - best.file.size
  _ = best.offer(request, grown_sketch(request, spacing_for(request, room), colors_for(room)))
  best
}

// Kept pixels do best on about a tenth of the nodes, and each takes about a byte.
fn spacing_for(request: Request, room: Size) -> Side {
  (request.original.pixel_count() / (10 * max(room, 1))).isqrt().clamp(1, max_side)
}

// The palette gets a small part of the room.
fn colors_for(room: Size) -> Size { (room.isqrt() / 2).clamp(2, max_colors) }

fn grown_sketch(request: Request, spacing: Side, color_count: Size) -> Sketch {
  original = request.original
  target = Target.of(original, Lattice { width: original.width, height: original.height, spacing })
  var rng = random.new(1)
  empty = empty_sketch(request, target, color_count)
  var draft = Draft.new(target, placing.grow(target, empty, request.budget, edit rng))
  placing.trim(edit draft, request.budget)
  draft.sketch
}

// Returns the smallest sketch that the request allows, which has one color and no kept pixels.
fn plain_sketch(request: Request) -> Sketch {
  original = request.original
  lattice = Lattice { width: original.width, height: original.height, spacing: max_side }
  empty_sketch(request, Target.of(original, lattice), 1)
}

fn empty_sketch(request: Request, target: Target, color_count: Size) -> Sketch {
  Sketch {
    lattice: target.lattice,
    palette: palette.choose(target.averages(), color_count),
    kept: List.filled(target.lattice.node_count(), none),
    essentials: request.essentials(),
  }
}
