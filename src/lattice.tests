import ./sketch_samples { Small }

test "the nodes reach both edges" {
  axis = Axis { size: 8, spacing: 3 }
  expect List.filled_by(axis.node_count(), node => axis.pixel_of(node)) == [0, 3, 6, 7]
  expect Axis { size: 7, spacing: 3 }.node_count() == 3
  expect Axis { size: 1, spacing: 3 }.node_count() == 1
}

test "enlarging a slope gives the same slope" (width: Small, height: Small, spacing: Small) {
  lattice = Lattice { width, height, spacing }
  channels = List.filled_by(3, channel => {
    List.filled_by(lattice.node_count(), node => {
      (x, y) = lattice.pixel_of(node)
      F32(3 * x + 11 * y + channel)
    })
  })

  enlarger = Enlarger.new(lattice, channels)
  for top in 0..height {
    var band = Band.new(enlarger, top), row = List.filled(3 * width, u8(0))
    for y in top..height {
      band.fill_row(y, edit row)
      expect row == List.filled_by(3 * width, i => u8(3 * (i / 3) + 11 * y + i % 3))
    }
  }
}
