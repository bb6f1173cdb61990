import ./lattice { Lattice }

fn request(budget: Size) -> Request {
  original = Picture { width: 2, height: 1, samples: [10, 10, 10, 200, 0, 0] }
  Request { original, budget, marked: [1] }
}

fn gray(shade: u8) -> Sketch {
  Sketch {
    lattice: Lattice { width: 2, height: 1, spacing: 1 },
    palette: [[shade; 3]],
    kept: [none, none],
    essentials: request(0).essentials(),
  }
}

fn gray_file(shade: u8) -> List<u8> { sketch_file.encode(gray(shade)) }

test "a file may fill the budget, but not pass it" {
  size = gray_file(14).size
  expect Best.of(request(size), gray_file(14))?.error == 3 * 4 * 4
  expect Best.of(request(size - 1), gray_file(14)) is none
}

test "an offer is kept only if the error falls" {
  roomy = request(gray_file(14).size)
  var best = Best.of(roomy, gray_file(14)) else panic("it fits")
  expect not best.offer(gray_file(15))
  expect not best.offer(gray_file(6))  // This one ties.

  // This one is too large.
  expect not best.offer(sketch_file.encode(Sketch { ..gray(10), palette: [[10; 3], [0; 3]] }))
  expect best.sketch() == gray(14)

  expect best.offer(gray_file(11))
  expect best.sketch() == gray(11) and best.error == 3
}
