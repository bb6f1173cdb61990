// Looks for the best file that fits the budget.
//
// It starts from the smallest file, and refuses a budget that's too small for that. A drawing in
// flat colors is then traced, if that fits. Any other picture goes to a race of short trials, whose
// winner gets the rest of the rounds.
import ./background { Background }
import ./judge { Best, Request }
import ./picture { max_side }
import ./race { best_trial }
import ./sketch_file
import ./tracing
import ./trial { Trial, empty_sketch, target_for }

// The largest lattice that's traced, since each node takes time and memory.
const max_finer_nodes = 1 << 22

// Even a picture of one color, with the essential and inked pixels on it, takes `needed` bytes.
pub data OverBudget { needed: Size }

// What's known before the last rounds: a file that took no search, which is a tracing or else the
// plainest, and the trial that won, if one was needed and could.
data Start { direct: Best, leader: Trial? }

pub fn best_file(request: read Request, rounds: Size) -> Best fails OverBudget {
  claim if succeeds { result.request == request }

  // It refuses only if even the plainest file is too large, and says how large that is.
  claim if plainest(request) returns plain {
    if plain.size > request.budget { fails OverBudget { needed: plain.size } } else { succeeds }
  }

  // The judge never drops the winner, unless the plainest file is as good.
  claim if succeeds {
    Start.of(request) returns start and result.error == start.error_after(rounds)
  }

  // Nothing takes a tracing's place but an exact file.
  claim if succeeds and request.original.width * request.original.height <= 2048 * 2048 {
    if tracing.file_for(request) returns traced and traced is some(close) {
      result.error == 0 or result.file == close
    }
  }

  // If all that's neither essential nor inked is one color, it comes back in that color.
  claim if succeeds and judge.restored_from(result.file) returns restored {
    judge.keeps_sole_color(restored, request)
  }

  Start { direct, leader } = Start.of(request)
  var best = direct
  if take leader is some(winner) { _ = best.offer(winner.play(rounds).best.file_to_send()) }
  best.check_sole_color()
  best
}

spec fn Start.error_after(self, rounds: Int) -> Int? {
  leader = @leader else return @direct.error
  min(@direct.error, (try leader.after_rounds(rounds)).best.error)
}

pub proof fn more_rounds_are_never_worse(request: Request, fewer: Size, more: Size) {
  require fewer <= more
  claim if best_file(request, fewer) returns short {
    if best_file(request, more) returns long { long.error <= short.error }
  }

  if Start.of(request) returns start and start.leader is some(leader) {
    trial.later_is_no_worse(leader, fewer, more)
  }
}

// A teacher who's refused can ask again with the budget that the refusal named.
pub proof fn the_needed_budget_is_enough(request: Request) {
  claim if plainest(request) returns plain {
    if plainest(Request { ..request, budget: plain.size }) returns again { again == plain }
  }
}

fn Start.of(request: read Request) -> Start fails OverBudget {
  from request
  claim if succeeds {
    result.direct.request == request
      and if result.leader is some(leader) { leader.best.request == request }
  }

  claim if plainest(request) returns plain {
    if plain.size > request.budget {
      fails OverBudget { needed: plain.size }
    } else {
      succeeds and (result.direct.file == plain or result.is_traced())
    }
  }

  claim if succeeds and result.direct.error != 0 and not result.is_traced() {
    any best_trial(_, _, _) returned winner { identical(result.leader, winner) }
  }

  claim if succeeds and request.original.width * request.original.height <= 2048 * 2048 {
    if tracing.file_for(request) returns traced and traced is some(close) {
      result.leader is none and (result.direct.error == 0 or result.direct.file == close)
    }
  }

  background = Background.of(request.original, request.marked, request.inked)
  file = plain_file(request, background)
  plain = Best.of(request, file) else fail OverBudget { needed: file.size }
  if plain.error == 0 { return Start { direct: plain, leader: none } }

  // No trial may beat a tracing, since a lost dot is less error than paper that's off by a shade.
  if request.original.pixel_count() <= max_finer_nodes
      and tracing.file_for(request) is some(traced) {
    return Start { direct: Best.of(request, traced) else panic("a tracing fits"), leader: none }
  }

  Start { direct: plain, leader: best_trial(request, background, request.budget - plain.file.size) }
}

// A file may go without a search if it's within two shades at every pixel.
spec fn Start.is_traced(self) -> Bool {
  @leader is none
    and if judge.restored_from(@direct.file) returns restored {
      tracing.is_within(restored, @direct.request, 2)
    }
}

fn plainest(request: Request) -> List<u8> {
  plain_file(request, Background.of(request.original, request.marked, request.inked))
}

// Returns the smallest file that the request allows, which has one color and no kept pixels.
fn plain_file(request: Request, background: Background) -> List<u8> {
  empty = empty_sketch(request, target_for(background, max_side), 1)
  sketch_file.encode(empty.in_oldest_version())
}
