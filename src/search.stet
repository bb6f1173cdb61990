// Looks for the best file that fits the budget.
//
// It starts from the smallest file, and refuses a budget that's too small for that. A drawing in
// flat colors is then traced, if that fits. Any other picture goes to a race of short trials, whose
// winner gets the rest of the rounds.
import ./background { Background }
import ./judge { Best, Request }
import ./picture { max_side }
import ./race { best_trial }
import ./sketch_file
import ./tracing
import ./trial { Trial, empty_sketch, target_for }

// Even a picture of one color, with the essential and inked pixels on it, takes `needed` bytes.
pub data OverBudget { needed: Size }

// What's known before the last rounds: a file that took no search, which is a tracing or else the
// smallest, and the trial that won, if one was needed and could.
data Start { direct: Best, leader: Trial? }

pub fn best_file(request: read Request, rounds: Size) -> Best fails OverBudget {
  claim if succeeds { result.request == request }

  // It refuses only if even the smallest file is too large, and says how large that is.
  claim if smallest_for(request) returns smallest {
    if smallest.size > request.budget {
      fails OverBudget { needed: smallest.size }
    } else {
      succeeds
    }
  }

  // The judge never drops the winner, unless the smallest file is as good.
  claim if succeeds {
    Start.of(request) returns start and result.error == start.error_after(rounds)
  }

  // Nothing takes a tracing's place but an exact file.
  claim if succeeds and request.original.is_small_enough_for_details() {
    if tracing.file_for(request) returns traced and traced is some(close) {
      result.error == 0 or result.file == close
    }
  }

  // If all that's neither essential nor inked is one color, it comes back in that color.
  claim if succeeds and judge.restored_from(result.file) returns restored {
    judge.keeps_sole_color(restored, request)
  }

  Start { direct, leader } = Start.of(request)
  var best = direct
  if take leader is some(winner) { _ = best.offer(winner.play(rounds).best.file_to_send()) }
  best.check_sole_color()
  best
}

spec fn Start.error_after(self, rounds: Int) -> Int? {
  leader = @leader else return @direct.error
  min(@direct.error, (try leader.after_rounds(rounds)).best.error)
}

pub proof fn more_rounds_are_never_worse(request: Request, fewer: Size, more: Size) {
  require fewer <= more
  claim if best_file(request, fewer) returns short {
    if best_file(request, more) returns long { long.error <= short.error }
  }

  if Start.of(request) returns start and start.leader is some(leader) {
    trial.later_is_no_worse(leader, fewer, more)
  }
}

// A teacher who's refused can ask again with the budget that the refusal named.
pub proof fn the_needed_budget_is_enough(request: Request) {
  claim if smallest_for(request) returns smallest {
    if smallest_for(Request { ..request, budget: smallest.size }) returns again {
      again == smallest
    }
  }
}

fn Start.of(request: read Request) -> Start fails OverBudget {
  from request
  claim if succeeds {
    result.direct.request == request
      and if result.leader is some(leader) { leader.best.request == request }
  }

  claim if smallest_for(request) returns smallest {
    if smallest.size > request.budget {
      fails OverBudget { needed: smallest.size }
    } else {
      succeeds and (result.direct.file == smallest or result.is_traced())
    }
  }

  claim if succeeds and result.direct.error != 0 and not result.is_traced() {
    any best_trial(_, _, _) returned winner { identical(result.leader, winner) }
  }

  claim if succeeds and request.original.is_small_enough_for_details() {
    if tracing.file_for(request) returns traced and traced is some(close) {
      result.leader is none and (result.direct.error == 0 or result.direct.file == close)
    }
  }

  background = Background.of(request.original, request.marked, request.inked)
  smallest = smallest_in_budget(request, background)
  if smallest.error == 0 { return Start { direct: smallest, leader: none } }

  // No trial may beat a tracing, since a lost dot is less error than paper that's off by a shade.
  if tracing.best_for(request) is some(traced) { return Start { direct: traced, leader: none } }

  room = request.budget - smallest.file.size
  Start { direct: smallest, leader: best_trial(request, background, room) }
}

// A file may go without a race if it's as close as a tracing has to be.
spec fn Start.is_traced(self) -> Bool {
  @leader is none and tracing.is_close(@direct.file, @direct.request)
}

// This is the only refusal that a search gives.
fn smallest_in_budget(request: read Request, background: Background) -> Best fails OverBudget {
  from request

  file = smallest_file(request, background)
  Best.of(request, file) else fail OverBudget { needed: file.size }
}

// The same as `smallest_file`, for claims.
fn smallest_for(request: Request) -> List<u8> {
  smallest_file(request, Background.of(request.original, request.marked, request.inked))
}

// Returns the smallest file that the request allows, which has one color and no kept pixels.
fn smallest_file(request: Request, background: Background) -> List<u8> {
  empty = empty_sketch(request, target_for(background, max_side), 1)
  sketch_file.encode(empty.in_oldest_version())
}
