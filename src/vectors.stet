// Sixteen floats side by side, which a `simd fn` keeps in registers.

pub const lanes = 16

pub type Vector = [F32; lanes]

pub const zeros: Vector = [0.0; lanes]

pub inline fn vector_by(value_of: fn(Size) -> F32) -> Vector {
  var vector = zeros
  for k in 0..lanes { vector[k] = value_of(k) }
  vector
}

pub inline fn load(values: [F32], start: Size) -> Vector {
  loaded = values[start..][..lanes]
  vector_by(k => loaded[k])
}

pub inline fn store(edit values: [F32], start: Size, vector: Vector) {
  edit stored = values[start..][..lanes]
  for k in 0..lanes { stored[k] = vector[k] }
}

// Returns what's on the left of each lane of `own`, in a row where it follows `before`.
pub inline fn lefts(before: Vector, own: Vector) -> Vector {
  vector_by(k => if k == 0 { before[lanes - 1] } else { own[k - 1] })
}

pub inline fn rights(own: Vector, after: Vector) -> Vector {
  vector_by(k => if k == lanes - 1 { after[0] } else { own[k + 1] })
}

// Returns every second lane of the two vectors, from lane `start`.
pub inline fn alternate(first: Vector, second: Vector, start: Size) -> Vector {
  vector_by(k => if k < lanes / 2 { first[2 * k + start] } else { second[2 * k + start - lanes] })
}

// Returns each lane of the first or the second half twice.
pub inline fn doubled(vector: Vector, half: Size) -> Vector {
  vector_by(k => vector[half * lanes / 2 + k / 2])
}
