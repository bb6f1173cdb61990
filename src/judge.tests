import ./lattice { Lattice }

fn request(budget: Size) -> Request {
  original = Picture { width: 2, height: 1, samples: [10, 10, 10, 200, 0, 0] }
  Request { original, budget, marked: [1] }
}

fn gray(shade: u8) -> Sketch {
  Sketch {
    lattice: Lattice { width: 2, height: 1, spacing: 1 },
    palette: [[shade; 3]],
    kept: [none, none],
    essentials: request(0).essentials(),
  }
}

test "a file may fill the budget, but not pass it" {
  size = sketch_file.encode(gray(14)).size
  expect Best.of(request(size), gray(14))?.error == 3 * 4 * 4
  expect Best.of(request(size - 1), gray(14)) is none
}

test "an offer is kept only if the error falls" {
  roomy = request(sketch_file.encode(gray(14)).size)
  var best = Best.of(roomy, gray(14)) else panic("it fits")
  expect not best.offer(gray(15))
  expect not best.offer(gray(6))  // This one ties.

  // This one is too large.
  expect not best.offer(Sketch { ..gray(10), palette: [[10; 3], [0; 3]] })
  expect best.sketch() == gray(14)

  expect best.offer(gray(11))
  expect best.sketch() == gray(11) and best.error == 3
}
