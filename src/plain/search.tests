// Looks for the best file that fits the budget.
//
// A drawing in flat colors is traced, if that fits. Otherwise the best spacing and palette size
// depend on the picture, so several of each get a short trial, on all cores, and the winner gets
// the rest of the rounds. The file doesn't depend on how many cores there are.
import parallel
import ./background { background_of }
import ./judge { Best, Request }
import ./lattice { Lattice }
import ../picture { Picture, Side, max_side }
import ./sketch { Sketch, max_colors }
import ./sketch_file
import ./tracing
import ./trial { Settings, Trial, empty_sketch, target_for }

// How many nodes to try for each byte of room. Most pictures do best with one of the usual ones,
// but a very simple one can afford a finer lattice.
const usual_densities = [5, 10, 20, 40]
const fine_densities = [80, 160]

// Other sizes of palette to try, in percent of the first.
const palette_percents = [30, 60, 150, 220]

const trial_rounds = 5

// A trial that's short of bytes leaves less than this much of the budget. One that leaves more has
// run out of places worth keeping, as with a line that's thinner than its lattice can show.
const spare_percent = 5

// The largest lattice that's tried for the sake of spare bytes, since each node takes time and
// about 90 bytes of memory. It has every pixel of a picture of 2048 x 2048.
const max_finer_nodes = 1 << 22

// Even a picture of one color, with the essential and inked pixels on it, takes `needed` bytes.
pub data OverBudget { needed: Size }

pub fn best_file(request: read Request, rounds: Size) -> Best fails OverBudget {
  background = background_of(request.original, request.marked, request.inked)
  smallest = smallest_sketch(request, background)
  var best = Best.of(request, smallest)
    else fail OverBudget { needed: sketch_file.encode(smallest).size }
  if best.error == 0 { return best }
  if tracing.best_for(request) is some(traced) { return traced }

  var winner = best_trial(request, background, request.budget - best.file.size) else return best
  for _ in 0..rounds {
    if winner.best.error == 0 { break }
    winner.improve()
  }

  _ = best.offer(winner.best.sketch_to_send())
  best
}

// Returns the smallest sketch that the request allows, which has one color and no kept pixels.
fn smallest_sketch(request: Request, background: Picture) -> Sketch {
  empty_sketch(request, target_for(background, max_side), 1).in_oldest_version()
}

// `room` is how many bytes there are for the palette and the kept pixels.
fn best_trial(request: read Request, background: Picture, room: Size) -> Trial? {
  color_count = (room.isqrt() / 2).clamp(2, max_colors)
  usual = usual_densities.map(density => Settings {
    spacing: spacing_for(background, room, density),
    color_count,
  })

  var leader = try race(request, background, none, usual)

  if leader.settings == usual[usual.size - 1] {
    fine = fine_densities.map(density => Settings {
      spacing: spacing_for(background, room, density),
      color_count,
    })

    leader = try race(request, background, leader, fine)
  }

  palettes = palette_percents.map(percent => {
    Settings { ..leader.settings, color_count: (color_count * percent / 100).clamp(2, max_colors) }
  })

  leader = try race(request, background, leader, palettes)
  if not wants_finer_lattice(leader) { return leader }

  finer = finer_spacings(request.original, leader.settings.spacing)
  race(request, background, leader, finer.map(spacing => Settings { spacing, color_count }))
}

// Bytes that the first choice of pixels had no use for count as spare, since the rounds may spend
// them on pixels that hardly help.
fn wants_finer_lattice(leader: Trial) -> Bool {
  budget = leader.best.request.budget
  spare = budget - min(leader.first_size, leader.best.file.size)
  leader.best.error > 0 and 100 * spare > spare_percent * budget
}

// Each has about twice the nodes of the one before. All are tried, since a thin line may be as
// blurred on every lattice but the last.
fn finer_spacings(original: Picture, coarsest: Side) -> List<Side> {
  var spacings = List<Side>(), spacing = coarsest
  while spacing > 1 {
    spacing = 2 * spacing / 3
    lattice = Lattice { width: original.width, height: original.height, spacing }
    if lattice.node_count() <= max_finer_nodes { spacings.push(spacing) }
  }

  spacings
}

fn spacing_for(background: Picture, room: Size, density: Int) -> Side {
  pixels_per_node = F64(background.pixel_count()) / (F64(max(room, 1)) * F64(density))
  pixels_per_node.sqrt().round().to_int_clamped(1, max_side)
}

// Gives each new entrant a short trial, and returns whichever has the least error, or the leader.
fn race(
  request: read Request,
  background: Picture,
  take leader: Trial?,
  entrants: [Settings],
) -> Trial? {
  var untried = entrants.filter(settings => settings != leader?.settings)
  untried.dedup()
  trials = parallel.map(untried, settings => short_trial(request, background, settings))

  var best = leader
  for entrant in take trials {
    finished = entrant else continue
    if best is some(other) and other.best.error <= finished.best.error { continue }
    best = finished
  }

  best
}

fn short_trial(request: read Request, background: Picture, settings: Settings) -> Trial? {
  var started = try Trial.start(request, background, settings)
  for _ in 0..trial_rounds { started.improve() }
  started
}
