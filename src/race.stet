// Finds the spacing and the size of palette that suit a picture.
//
// Several of each get a short trial, on all cores, and the one with the least error wins. The
// winner doesn't depend on how many cores there are.
import parallel
import ./background { Background }
import ./judge { Request }
import ./lattice { Lattice }
import ./picture { Picture, Side, max_side }
import ./sketch { max_colors }
import ./trial { Settings, Trial }

// How many nodes to try for each byte of room. Most pictures do best with one of the usual ones,
// but a very simple one can afford a finer lattice.
const usual_densities = [5, 10, 20, 40]
const fine_densities = [80, 160]

// Other sizes of palette to try, in percent of the first.
const palette_percents = [30, 60, 150, 220]

const trial_rounds = 5

// A trial that's short of bytes leaves less than this much of the budget. One that leaves more has
// run out of places worth keeping, as with a line that's thinner than its lattice can show.
const spare_percent = 5

// The largest lattice that's tried for the sake of spare bytes, since each node takes time and
// about 90 bytes of memory. It has every pixel of a picture of 2048 x 2048.
const max_finer_nodes = 1 << 22

// `room` is how many bytes there are for the palette and the kept pixels.
pub fn best_trial(request: read Request, background: Background, room: Size) -> Trial? {
  from request
  claim if result is some(winner) { winner.best.request == request }
  claim race called and every race(_, _, _, _) returned winner { is_no_worse(result, winner) }

  // Bytes aren't left beside an inexact picture until a lattice of every pixel has been tried.
  claim if result is some(winner) and winner.best.error > 0 and winner.settings.spacing > 1 {
    20 * winner.best.file.size >= 19 * request.budget
      or not request.original.is_small_enough_for_details()
      or any race(_, _, _, entrants) returned _ {
        any tried in entrants { tried.spacing == 1 }
      }
  }

  color_count = first_color_count(room)
  usual = settings_for(background, room, usual_densities)
  var leader = try race(request, background, none, usual)
  if leader.settings == usual[usual.size - 1] {
    leader = try race(request, background, leader, settings_for(background, room, fine_densities))
  }

  palettes = palette_percents.map(percent => {
    Settings { ..leader.settings, color_count: (color_count * percent / 100).clamp(2, max_colors) }
  })

  leader = try race(request, background, leader, palettes)
  if not wants_finer_lattice(leader) { return leader }

  finer = finer_spacings(request.original, leader.settings.spacing)
  race(request, background, leader, finer.map(spacing => Settings { spacing, color_count }))
}

// A color takes three bytes that could have kept pixels, so the palette grows far more slowly than
// the room: 1,000 bytes get 15 colors, and 2,000 get 22. That's only a rule of thumb, which is why
// other sizes get a race of their own.
fn first_color_count(room: Size) -> Size { (room.isqrt() / 2).clamp(2, max_colors) }

fn settings_for(background: Background, room: Size, densities: [Int]) -> List<Settings> {
  densities.map(density => {
    pixels_per_node = F64(background.original.pixel_count()) / (F64(max(room, 1)) * F64(density))
    spacing = pixels_per_node.sqrt().round().to_int_clamped(1, max_side)
    Settings { spacing, color_count: first_color_count(room) }
  })
}

// Bytes that the first choice of pixels had no use for count as spare, since the rounds may spend
// them on pixels that hardly help.
fn wants_finer_lattice(leader: Trial) -> Bool {
  budget = leader.best.request.budget
  spare = budget - min(leader.first_size, leader.best.file.size)
  leader.best.error > 0 and 100 * spare > spare_percent * budget
}

// Each has about twice the nodes of the one before. All are tried, since a thin line may be as
// blurred on every lattice but the last.
fn finer_spacings(original: Picture, coarsest: Side) -> List<Side> {
  claim if coarsest > 1 and original.width * original.height <= max_finer_nodes {
    result.last() == 1
  }

  var spacings = List<Side>(), spacing = coarsest
  while spacing > 1 {
    spacing = 2 * spacing / 3
    lattice = Lattice { width: original.width, height: original.height, spacing }
    if lattice.node_count() <= max_finer_nodes { spacings.push(spacing) }
  }

  spacings
}

// Gives each new entrant a short trial, and returns whichever has the least error, or the leader.
fn race(
  request: read Request,
  background: Background,
  take leader: Trial?,
  entrants: [Settings],
) -> Trial? {
  from request, leader
  proved require if leader is some(given) { given.best.request == request }
  claim if result is some(winner) { winner.best.request == request }
  claim every settings in entrants {
    settings == leader?.settings
      or if short_trial(request, background, settings) returns entrant {
        is_no_worse(result, entrant)
      }
  }

  claim is_no_worse(result, leader)

  var untried = entrants.filter(settings => settings != leader?.settings)
  untried.dedup()
  trials = parallel.map(untried, settings => short_trial(request, background, settings))

  prove every settings in entrants { settings == leader?.settings or untried.has(settings) }
  best_of(leader, trials)
}

// The earlier one wins a tie.
fn best_of(take leader: Trial?, take trials: List<Trial?>) -> Trial? {
  claim identical(result, leader) or any entrant in trials { identical(result, entrant) }
  claim is_no_worse(result, leader) and every entrant in trials { is_no_worse(result, entrant) }

  var best = leader
  for entrant in take trials {
    finished = entrant else continue
    if best is some(other) and other.best.error <= finished.best.error { continue }
    best = finished
  }

  best
}

// None is a trial that couldn't start.
spec fn is_no_worse(one: Trial?, other: Trial?) -> Bool {
  if other is some(beaten) {
    one is some(winner) and winner.best.error <= beaten.best.error
  }
}

fn short_trial(request: read Request, background: Background, settings: Settings) -> Trial? {
  from request
  claim if result is some(finished) { finished.best.request == request }

  var started = try Trial.start(request, background, settings)
  for _ in 0..trial_rounds { started.improve() }
  started
}
