// The target of a picture with no marked pixels, for the tests of several modules.
import ./background { Background }
import ./lattice { Lattice }
import ./picture { Picture }
import ./target { Target }

pub fn target_of(original: Picture, lattice: Lattice) -> Target {
  Target.of(Background.of(original, []), lattice)
}
