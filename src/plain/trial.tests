// A search on one lattice, with one size of palette.
import random { Rng }
import ./draft { Draft }
import ./judge { Best, Request }
import ./lattice { Lattice }
import ./moves
import ./palette
import ../picture { Picture, Side }
import ./placing
import ./sketch { Sketch }
import ./target { Target }
import ./tuning

pub data Settings { spacing: Side, color_count: Size }

pub type Trial {
  pub readonly settings: Settings,
  pub readonly best: Best,
  pub readonly first_size: Size,  // of its file before any rounds
  target: Target,
  price: F32,
  rng: Rng,
}

// Fills the budget with a first choice of pixels. Returns none if the palette alone is too much.
pub fn Trial.start(request: read Request, background: Picture, settings: Settings) -> Trial? {
  from request

  target = target_for(background, settings.spacing)
  var rng = random.new(1)
  empty = empty_sketch(request, target, settings.color_count)
  var draft = placing.grow(target, empty, request.budget, edit rng)
  placing.trim(edit draft, request.budget)
  (best, price) = (try Best.of(request, draft.sketch), draft.price)
  Trial { settings, first_size: best.file.size, best, target, price, rng }
}

// Plays one round: it tunes the palette, nudges pixels, and trades them. Each of the three is taken
// back unless the whole picture's error falls.
pub fn Trial.improve(edit self) {
  budget = @best.request.budget
  var tuned = @best.sketch()
  tuning.tune_palette(@target, edit tuned)
  _ = @best.offer(tuned)

  var nudged = Draft.new(@target, @best.sketch(), @price)
  moves.nudge(edit nudged, edit @rng)
  placing.trim(edit nudged, budget)
  _ = @best.offer(nudged.sketch)

  var traded = Draft.new(@target, @best.sketch(), @price)
  _ = placing.add_fenced(edit traded, traded.sketch.kept_count() / 8 + 8, edit @rng)
  placing.trade(edit traded, budget, edit @rng)
  placing.trim(edit traded, budget)
  @price = traded.price
  _ = @best.offer(traded.sketch)
}

pub fn target_for(background: Picture, spacing: Side) -> Target {
  Target.of(background, Lattice { width: background.width, height: background.height, spacing })
}

// Returns a sketch with a palette and the essential and inked pixels, but no kept ones.
pub fn empty_sketch(request: Request, target: Target, color_count: Size) -> Sketch {
  Sketch {
    lattice: target.lattice,
    palette: palette.choose(target.averages(), color_count),
    kept: List.filled(target.lattice.node_count(), none),
    essentials: request.essentials(),
    inked: request.inked,
    version: if request.has_ink() { :inked } else { :settling },
  }
}
