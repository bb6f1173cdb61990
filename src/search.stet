// Looks for the best file that fits the budget.
//
// A drawing in flat colors is traced, if that fits. Otherwise the best spacing and palette size
// depend on the picture, so several of each get a short trial, on all cores, and the winner gets
// the rest of the rounds. The file doesn't depend on how many cores there are.
import parallel
import ./background { Background }
import ./judge { Best, Request }
import ./lattice { Lattice }
import ./picture { Picture, Side, max_side }
import ./sketch { max_colors }
import ./sketch_file
import ./tracing
import ./trial { Settings, Trial, empty_sketch, target_for }

// How many nodes to try for each byte of room. Most pictures do best with one of the usual ones,
// but a very simple one can afford a finer lattice.
const usual_densities = [5, 10, 20, 40]
const fine_densities = [80, 160]

// Other sizes of palette to try, in percent of the first.
const palette_percents = [30, 60, 150, 220]

const trial_rounds = 5

// A trial that's short of bytes leaves less than this much of the budget. One that leaves more has
// run out of places worth keeping, as with a line that's thinner than its lattice can show.
const spare_percent = 5

// The largest lattice that's traced, or tried for the sake of spare bytes, since each node takes
// time and about 90 bytes of memory. It has every pixel of a picture of 2048 x 2048.
const max_finer_nodes = 1 << 22

// Even a picture of one color, with the essential and inked pixels on it, takes `needed` bytes.
pub data OverBudget { needed: Size }

// What's known before the last rounds: a file that took no search, which is a tracing or else the
// plainest, and the trial that won, if one was needed and could.
data Start { direct: Best, leader: Trial? }

pub fn best_file(request: read Request, rounds: Size) -> Best fails OverBudget {
  claim if succeeds { result.request == request }

  // It refuses only if even the plainest file is too large, and says how large that is.
  claim if plainest(request) returns plain {
    if plain.size > request.budget { fails OverBudget { needed: plain.size } } else { succeeds }
  }

  // The judge never drops the winner, unless the plainest file is as good.
  claim if succeeds {
    Start.of(request) returns start and result.error == start.error_after(rounds)
  }

  // Nothing takes a tracing's place but an exact file.
  claim if succeeds and request.original.width * request.original.height <= 2048 * 2048 {
    if tracing.file_for(request) returns traced and traced is some(close) {
      result.error == 0 or result.file == close
    }
  }

  // If all that's neither essential nor inked is one color, it comes back in that color.
  claim if succeeds and judge.restored_from(result.file) returns restored {
    judge.keeps_sole_color(restored, request)
  }

  Start { direct, leader } = Start.of(request)
  var best = direct
  if take leader is some(winner) { _ = best.offer(winner.play(rounds).best.file_to_send()) }
  best.check_sole_color()
  best
}

spec fn Start.error_after(self, rounds: Int) -> Int? {
  leader = @leader else return @direct.error
  min(@direct.error, (try leader.after_rounds(rounds)).best.error)
}

pub proof fn more_rounds_are_never_worse(request: Request, fewer: Size, more: Size) {
  require fewer <= more
  claim if best_file(request, fewer) returns short {
    if best_file(request, more) returns long { long.error <= short.error }
  }

  if Start.of(request) returns start and start.leader is some(leader) {
    trial.later_is_no_worse(leader, fewer, more)
  }
}

// A teacher who's refused can ask again with the budget that the refusal named.
pub proof fn the_needed_budget_is_enough(request: Request) {
  claim if plainest(request) returns plain {
    if plainest(Request { ..request, budget: plain.size }) returns again { again == plain }
  }
}

fn Start.of(request: read Request) -> Start fails OverBudget {
  from request
  claim if succeeds {
    result.direct.request == request
      and if result.leader is some(leader) { leader.best.request == request }
  }

  claim if plainest(request) returns plain {
    if plain.size > request.budget {
      fails OverBudget { needed: plain.size }
    } else {
      succeeds and (result.direct.file == plain or result.is_traced())
    }
  }

  claim if succeeds and result.direct.error != 0 and not result.is_traced() {
    any best_trial(_, _, _) returned winner { identical(result.leader, winner) }
  }

  claim if succeeds and request.original.width * request.original.height <= 2048 * 2048 {
    if tracing.file_for(request) returns traced and traced is some(close) {
      result.leader is none and (result.direct.error == 0 or result.direct.file == close)
    }
  }

  background = Background.of(request.original, request.marked, request.inked)
  file = plain_file(request, background)
  plain = Best.of(request, file) else fail OverBudget { needed: file.size }
  if plain.error == 0 { return Start { direct: plain, leader: none } }

  // No trial may beat a tracing, since a lost dot is less error than paper that's off by a shade.
  if request.original.pixel_count() <= max_finer_nodes
      and tracing.file_for(request) is some(traced) {
    return Start { direct: Best.of(request, traced) else panic("a tracing fits"), leader: none }
  }

  Start { direct: plain, leader: best_trial(request, background, request.budget - plain.file.size) }
}

// A file may go without a search if it's within two shades at every pixel.
spec fn Start.is_traced(self) -> Bool {
  @leader is none
    and if judge.restored_from(@direct.file) returns restored {
      tracing.is_within(restored, @direct.request, 2)
    }
}

fn plainest(request: Request) -> List<u8> {
  plain_file(request, Background.of(request.original, request.marked, request.inked))
}

// Returns the smallest file that the request allows, which has one color and no kept pixels.
fn plain_file(request: Request, background: Background) -> List<u8> {
  empty = empty_sketch(request, target_for(background, max_side), 1)
  sketch_file.encode(empty.in_oldest_version())
}

// `room` is how many bytes there are for the palette and the kept pixels.
fn best_trial(request: read Request, background: Background, room: Size) -> Trial? {
  from request
  claim if result is some(winner) { winner.best.request == request }
  claim race called and every race(_, _, _, _) returned winner { is_no_worse(result, winner) }

  // Bytes aren't left beside an inexact picture until a lattice of every pixel has been tried.
  claim if result is some(winner) and winner.best.error > 0 and winner.settings.spacing > 1 {
    20 * winner.best.file.size >= 19 * request.budget
      or request.original.width * request.original.height > 2048 * 2048
      or any race(_, _, _, entrants) returned _ {
        any tried in entrants { tried.spacing == 1 }
      }
  }

  color_count = (room.isqrt() / 2).clamp(2, max_colors)
  usual = usual_densities.map(density => Settings {
    spacing: spacing_for(background, room, density),
    color_count,
  })

  var leader = try race(request, background, none, usual)

  if leader.settings == usual[usual.size - 1] {
    fine = fine_densities.map(density => Settings {
      spacing: spacing_for(background, room, density),
      color_count,
    })

    leader = try race(request, background, leader, fine)
  }

  palettes = palette_percents.map(percent => {
    Settings { ..leader.settings, color_count: (color_count * percent / 100).clamp(2, max_colors) }
  })

  leader = try race(request, background, leader, palettes)
  if not wants_finer_lattice(leader) { return leader }

  finer = finer_spacings(request.original, leader.settings.spacing)
  race(request, background, leader, finer.map(spacing => Settings { spacing, color_count }))
}

// Bytes that the first choice of pixels had no use for count as spare, since the rounds may spend
// them on pixels that hardly help.
fn wants_finer_lattice(leader: Trial) -> Bool {
  budget = leader.best.request.budget
  spare = budget - min(leader.first_size, leader.best.file.size)
  leader.best.error > 0 and 100 * spare > spare_percent * budget
}

// Each has about twice the nodes of the one before. All are tried, since a thin line may be as
// blurred on every lattice but the last.
fn finer_spacings(original: Picture, coarsest: Side) -> List<Side> {
  claim if coarsest > 1 and original.width * original.height <= max_finer_nodes {
    result.last() == 1
  }

  var spacings = List<Side>(), spacing = coarsest
  while spacing > 1 {
    spacing = 2 * spacing / 3
    lattice = Lattice { width: original.width, height: original.height, spacing }
    if lattice.node_count() <= max_finer_nodes { spacings.push(spacing) }
  }

  spacings
}

fn spacing_for(background: Background, room: Size, density: Int) -> Side {
  pixels_per_node = F64(background.original.pixel_count()) / (F64(max(room, 1)) * F64(density))
  pixels_per_node.sqrt().round().to_int_clamped(1, max_side)
}

// Gives each new entrant a short trial, and returns whichever has the least error, or the leader.
fn race(
  request: read Request,
  background: Background,
  take leader: Trial?,
  entrants: [Settings],
) -> Trial? {
  from request, leader
  proved require if leader is some(given) { given.best.request == request }
  claim if result is some(winner) { winner.best.request == request }
  claim every settings in entrants {
    settings == leader?.settings
      or if short_trial(request, background, settings) returns entrant {
        is_no_worse(result, entrant)
      }
  }

  claim is_no_worse(result, leader)

  var untried = entrants.filter(settings => settings != leader?.settings)
  untried.dedup()
  trials = parallel.map(untried, settings => short_trial(request, background, settings))

  prove every settings in entrants { settings == leader?.settings or untried.has(settings) }
  best_of(leader, trials)
}

// The earlier one wins a tie.
fn best_of(take leader: Trial?, take trials: List<Trial?>) -> Trial? {
  claim identical(result, leader) or any entrant in trials { identical(result, entrant) }
  claim is_no_worse(result, leader) and every entrant in trials { is_no_worse(result, entrant) }

  var best = leader
  for entrant in take trials {
    finished = entrant else continue
    if best is some(other) and other.best.error <= finished.best.error { continue }
    best = finished
  }

  best
}

// None is a trial that couldn't start.
spec fn is_no_worse(one: Trial?, other: Trial?) -> Bool {
  if other is some(beaten) {
    one is some(winner) and winner.best.error <= beaten.best.error
  }
}

fn short_trial(request: read Request, background: Background, settings: Settings) -> Trial? {
  from request
  claim if result is some(finished) { finished.best.request == request }

  var started = try Trial.start(request, background, settings)
  for _ in 0..trial_rounds { started.improve() }
  started
}
