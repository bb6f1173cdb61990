// A search on one lattice, with one size of palette.
import random { Rng }
import ./background { Background }
import ./draft { Draft }
import ./judge { Request }
import ./lattice { Lattice }
import ./moves
import ./palette
import ./picture { Side }
import ./placing
import ./sketch { Sketch }
import ./sketch_file
import ./standing { Standing }
import ./target { Target }
import ./tuning

pub data Settings { spacing: Side, color_count: Size }

pub type Trial {
  pub readonly settings: Settings,
  pub readonly best: Standing,
  pub readonly first_size: Size,  // of its file before any rounds
  target: Target,
  price: F32,
  rng: Rng,
}

// Fills the budget with a first choice of pixels. Returns none if the palette alone is too much.
pub fn Trial.start(request: read Request, background: Background, settings: Settings) -> Trial? {
  from request
  claim if result is some(started) { started.best.request == request }

  target = target_for(background, settings.spacing)
  var rng = random.new(1)
  empty = empty_sketch(request, target, settings.color_count)
  var draft = placing.grow(target, empty, request.budget, edit rng)
  file = try placing.trim(edit draft, request.budget)
  price = draft.price
  Trial {
    settings,
    first_size: file.size,
    best: try Standing.of(request, file),
    target,
    price,
    rng,
  }
}

// Plays one round: it tunes the palette, nudges pixels, and trades them. Each of the three is taken
// back unless its file fits, and the whole decoded picture's error falls.
pub fn Trial.improve(edit self) {
  claim @best.request == old @best.request
  claim identical(@best, old @best) or @best.error < old @best.error

  budget = @best.request.budget
  @best.offer(sketch_file.encode(tuning.tune_palette(@target, @best.sketch, @best.colors)))

  var nudged = Draft.with_colors(@target, @best.sketch, @best.colors, @price)
  moves.nudge(edit nudged, edit @rng)
  if placing.trim(edit nudged, budget) is some(file) { @best.offer(file) }

  var traded = Draft.with_colors(@target, @best.sketch, @best.colors, @price)
  _ = placing.add_fenced(edit traded, traded.sketch.kept_count() / 8 + 8, edit @rng)
  placing.trade(edit traded, budget, edit @rng)
  @price = traded.price
  if placing.trim(edit traded, budget) is some(file) { @best.offer(file) }
}

// Plays this many rounds, or until the picture is perfect.
pub fn Trial.play(take self, rounds: Size) -> Trial {
  claim result.best.request == @best.request
  claim @after_rounds(rounds) is some(expected) and identical(result, expected)

  spec start = self
  var played = self
  for done in 0..rounds {
    invariant start.after_rounds(done) is some(expected) and identical(played, expected)

    if played.best.error == 0 {
      prove every later in done..rounds + 1 {
        identical(start.after_rounds(later), start.after_rounds(done))
      }

      break
    }

    played.improve()
  }

  played
}

// A longer search starts with all of a shorter one's rounds. None means that a round panicked.
pub spec fn Trial.after_rounds(self, rounds: Int) -> Trial? {
  if rounds <= 0 { return self }
  before = try @after_rounds(rounds - 1)
  if before.best.error == 0 { before } else { before.improved() }
}

fn Trial.improved(self) -> Trial? {
  var next = self
  next.improve()
  next
}

pub proof fn later_is_no_worse(trial: Trial, fewer: Int, more: Int) {
  require fewer <= more
  claim if trial.after_rounds(more) is some(long) {
    trial.after_rounds(fewer) is some(short) and long.best.error <= short.best.error
  }
}

pub fn target_for(background: Background, spacing: Side) -> Target {
  original = background.original
  Target.of(background, Lattice { width: original.width, height: original.height, spacing })
}

// Returns a sketch with a palette and the essential and inked pixels, but no kept ones.
pub fn empty_sketch(request: Request, target: Target, color_count: Size) -> Sketch {
  kept = List<u8?>.filled(target.lattice.node_count(), none)
  request.sketch(target.lattice, palette.choose(target.averages(), color_count), kept)
}
