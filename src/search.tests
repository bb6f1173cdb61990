import ./picture { squared_error }
import ./picture_samples { landscape }

fn error_of(best: Best, request: Request) -> Int {
  squared_error(judge.restored_from(best.file).samples, request.original.samples)
}

test "more rounds never give a worse picture, and the first ones give a better one" {
  request = Request { original: landscape(20, 14), budget: 60, marked: [] }
  errors = [0, 1, 2, 5].map(rounds => error_of(best_file(request, rounds), request))
  expect errors.reversed().is_sorted()
  expect errors[3] < errors[1] < errors[0]
}
