// A sketch that's being improved, with its restored colors kept up to date around each change.
//
// Errors here are measured near the changed pixel only. They drift as changes pile up, so a Draft
// lasts for one round, and the judge has the last word.
import ./influence { Influence, free_share }
import ./palette { nearest }
import ./sketch { Sketch }
import ./spread { each_neighbor }
import ./target { Target, Tone, tone_by }

pub type Draft {
  target: read Target,
  pub readonly sketch: Sketch,
  columns: Size,
  shares: List<F32>,  // as `Influence.of` takes them
  colors: List<List<F32>>,
  slopes: List<List<F32>>,
}

// Gives a node a shade, or with none lets it go. `change` is what that adds to the error.
pub data Edit { influence: Influence, shade: u8?, shift: Tone, change: F32 }

// Returns the edit that takes this one back, given the shade that the node had before.
pub fn Edit.undone(take self, shade: u8?) -> Edit {
  Edit {
    influence: take @influence,
    shade,
    shift: tone_by(channel => -@shift[channel]),
    change: -@change,
  }
}

pub fn Draft.new(target: read Target, take sketch: Sketch) -> Draft {
  columns = sketch.lattice.columns()
  shares = List.filled_by(sketch.kept.size, node => {
    if sketch.kept[node] is none { free_share(node, columns, sketch.kept.size) } else { 0.0 }
  })

  colors = sketch.spread_colors()
  slopes = List.filled_by(3, channel => target.slopes(channel, colors[channel]))
  Draft { target, sketch, columns, shares, colors, slopes }
}

// How badly the picture is restored around a node.
pub fn Draft.badness(self, node: Size) -> F32 { @slopes.sum(plane => plane[node] * plane[node]) }

// Returns the edit that keeps a node, in the shade that's best for the picture around it. That's
// often not the nearest to the node's own color.
pub fn Draft.keeping(self, node: Size) -> Edit { @keeping_by(Influence.of(@target, @shares, node)) }

// The same, with an influence that's already been worked out.
pub fn Draft.keeping_by(self, take influence: Influence) -> Edit {
  node = influence.node
  pull = @pull_on(influence)
  ideal = tone_by(channel => @colors[channel][node] - pull[channel] / influence.energy)
  shade = nearest(@sketch.palette, ideal)
  shift = @shift_to(node, shade)
  Edit { change: change_for(shift, pull, influence.energy), influence, shade, shift }
}

// Returns the edit that lets a kept node go, so that it settles at its neighbors' average.
pub fn Draft.releasing(self, node: Size) -> Edit {
  influence = Influence.of(@target, @shares, node)
  stiffness = influence.stiffness(@columns, @shares.size)
  var shift = [F32(0); 3]

  // With no stiffness, nothing else in reach pulls on the node, and it stays as it is.
  if stiffness > 0.01 {
    for channel, values in @colors {
      each_neighbor(node, @columns, values.size, neighbor => {
        shift[channel] += (values[neighbor] - values[node]) / stiffness
      })
    }
  }

  change = change_for(shift, @pull_on(influence), influence.energy)
  Edit { influence, shade: none, shift, change }
}

pub fn Draft.apply(edit self, wanted: Edit) {
  node = wanted.influence.node
  for channel, shift in wanted.shift {
    wanted.influence.apply(shift, edit @colors[channel], edit @slopes[channel], @columns)
  }

  @sketch.kept[node] = wanted.shade
  @shares[node] = if wanted.shade is none { free_share(node, @columns, @shares.size) } else { 0.0 }
}

fn Draft.shift_to(self, node: Size, shade: u8) -> Tone {
  tone_by(channel => F32(@sketch.palette[shade][channel]) - @colors[channel][node])
}

fn Draft.pull_on(self, influence: Influence) -> Tone {
  tone_by(channel => influence.dot(@slopes[channel], @columns))
}

fn change_for(shift: Tone, pull: Tone, energy: F32) -> F32 {
  var change = F32(0)
  for channel in 0..3 {
    change += shift[channel] * (2.0 * pull[channel] + shift[channel] * energy)
  }

  change
}
