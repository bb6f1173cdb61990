// How far one picture is from another.

// Returns the sum of the squared differences between two pictures' samples.
pub fn squared_error(first: [u8], second: [u8]) -> Int {
  require first.size == second.size

  var total = 0
  for i in 0..first.size {
    difference = Int(first[i]) - Int(second[i])
    total += difference * difference
  }

  total
}
