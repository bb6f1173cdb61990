// Looks for the best file that fits the budget.
import random { Rng }
import ./draft { Draft }
import ./judge { Best, Request }
import ./lattice { Lattice }
import ./marks
import ./moves
import ./palette
import ./picture { Picture, Side, max_side }
import ./placing
import ./sketch { Sketch, max_colors }
import ./sketch_file
import ./target { Target }
import ./tuning

// Even a picture of one color, with the essential pixels on it, takes `needed` bytes.
pub data OverBudget { needed: Size }

pub fn best_file(request: Request, rounds: Size) -> Best fails OverBudget {
  claim if succeeds { result.meets(request) }

  background = marks.background(request.original, request.marked)
  plain = plain_sketch(request, background)
  var best = Best.of(request, plain) else fail OverBudget { needed: sketch_file.encode(plain).size }

  room = request.budget - best.file.size
  var trial =
    Trial.new(request, background, spacing_for(request, room), colors_for(room)) else return best
  for _ in 0..rounds { trial.improve(request) }
  _ = best.offer(request, trial.best.sketch())
  best
}

// A search on one lattice, with one size of palette.
type Trial { target: Target, best: Best, price: F32, rng: Rng }

// Returns none if the palette alone is too much for the budget.
fn Trial.new(request: Request, background: Picture, spacing: Side, color_count: Size) -> Trial? {
  target =
    Target.of(background, Lattice { width: background.width, height: background.height, spacing })
  var rng = random.new(1)
  empty = empty_sketch(request, target, color_count)
  var draft = placing.grow(target, empty, request.budget, edit rng)
  placing.trim(edit draft, request.budget)
  best = try Best.of(request, draft.sketch)
  price = draft.price
  Trial { target, best, price, rng }
}

// Makes a round of moves, and takes them all back unless the whole picture's error falls.
fn Trial.improve(edit self, request: Request) {
  var sketch = @best.sketch()
  tuning.tune_palette(@target, edit sketch)
  _ = @best.offer(request, sketch)

  var draft = Draft.new(@target, sketch, @price)
  moves.nudge(edit draft, edit @rng)
  draft = Draft.new(@target, draft.sketch, @price)
  placing.trade(edit draft, request.budget, edit @rng)
  placing.trim(edit draft, request.budget)
  @price = draft.price
  _ = @best.offer(request, draft.sketch)
}

// Kept pixels do best on about a tenth of the nodes, and each takes about a byte.
fn spacing_for(request: Request, room: Size) -> Side {
  (request.original.pixel_count() / (10 * max(room, 1))).isqrt().clamp(1, max_side)
}

// The palette gets a small part of the room.
fn colors_for(room: Size) -> Size { (room.isqrt() / 2).clamp(2, max_colors) }

// Returns the smallest sketch that the request allows, which has one color and no kept pixels.
fn plain_sketch(request: Request, background: Picture) -> Sketch {
  lattice = Lattice { width: background.width, height: background.height, spacing: max_side }
  empty_sketch(request, Target.of(background, lattice), 1)
}

fn empty_sketch(request: Request, target: Target, color_count: Size) -> Sketch {
  Sketch {
    lattice: target.lattice,
    palette: palette.choose(target.averages(), color_count),
    kept: List.filled(target.lattice.node_count(), none),
    essentials: request.essentials(),
  }
}
