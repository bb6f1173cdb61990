import random
import ./lattice { Band, Enlarger }
import ./picture { Picture }
import ./picture_samples { noise }
import ./plain/lattice as plain_lattice
import ./plain/target as plain
import ./sketch_samples { Small }
import ./target_samples { target_of }

fn enlarged(lattice: Lattice, colors: Planes) -> List<u8> {
  var samples = List<u8>()
  enlarger = Enlarger.new(lattice, colors)
  var band = Band.new(enlarger, 0), row = List.filled(3 * lattice.width, u8(0))
  for y in 0..lattice.height {
    band.fill_row(y, edit row)
    samples.extend(row)
  }

  samples
}

test "slopes predict the error over all the pixels" (
  width: Small,
  height: Small,
  is_spaced: Bool,
  seed: u8,
) {
  var rng = random.new(seed)
  lattice = Lattice { width, height, spacing: if is_spaced { 2 } else { 1 } }
  original = noise(width, height, edit rng)

  // With multiples of 4 at this spacing, enlarging doesn't have to round.
  before = List.filled_by(3, _ => List.filled_by(lattice.node_count(), _ => F32(4 * rng.below(64))))
  after = List.filled_by(3, _ => List.filled_by(lattice.node_count(), _ => F32(4 * rng.below(64))))
  measured = picture.squared_error(enlarged(lattice, after), original.samples)
    - picture.squared_error(enlarged(lattice, before), original.samples)

  // A quadratic changes by the step times the average of its slopes at the two ends.
  target = target_of(original, lattice)
  var predicted = 0.0
  for channel in 0..3 {
    first = target.slopes(channel, before[channel])
    for node, last in target.slopes(channel, after[channel]) {
      predicted += F64(after[channel][node] - before[channel][node]) * F64(first[node] + last)
    }
  }

  expect predicted == F64(measured)
}

test "a flat picture's averages are its color" (width: Small, height: Small, spacing: Small) {
  target =
    target_of(Picture.filled(width, height, [9, 99, 255]), Lattice { width, height, spacing })
  for [red, green, blue] in target.averages() {
    expect red.round() == 9.0 and green.round() == 99.0 and blue.round() == 255.0
  }
}

test "the sums are exactly the plain version's" (
  width: Small,
  height: Small,
  spacing: Small,
  seed: u8,
) {
  var rng = random.new(seed)
  original = noise(width, height, edit rng)
  expected = plain.Target.of(original, plain_lattice.Lattice { width, height, spacing })
  target = target_of(original, Lattice { width, height, spacing })
  expect target.sums == expected.sums and target.averages() == expected.averages()
}
