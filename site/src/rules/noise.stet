// Smooth randomness, for the seabed and for the skin's patterns.
import random

const side = 32

// Random numbers from 0 to 1, on a lattice that repeats.
pub type Noise { lattice: List<F64> } where lattice.size == side * side

pub fn Noise.new(seed: Int) -> Noise {
  var rng = random.new(seed)
  Noise { lattice: List.filled_by(side * side, _ => rng.float()) }
}

// The number at the lattice point above and to the left.
pub fn Noise.corner(self, x: F64, y: F64) -> F64 { @lattice[wrapped(y) * side + wrapped(x)] }

fn wrapped(position: F64) -> Int { position.floor().to_int_clamped(-9999, 9999) & (side - 1) }

// Rolling hills from 0 to 1, about one unit across.
pub fn Noise.at(self, x: F64, y: F64) -> F64 {
  across = ease(x - x.floor())
  top = blend(@corner(x, y), @corner(x + 1.0, y), across)
  bottom = blend(@corner(x, y + 1.0), @corner(x + 1.0, y + 1.0), across)
  blend(top, bottom, ease(y - y.floor()))
}

// Two sizes of hill together. They're turned, so that the lattice doesn't show.
pub fn Noise.clouds(self, x: F64, y: F64) -> F64 {
  large = @at(0.8 * x + 0.6 * y, 0.8 * y - 0.6 * x)
  small = @at(1.8 * x - 0.8 * y + 11.0, 1.8 * y + 0.8 * x + 5.0)
  blend(large, small, 0.3)
}

pub fn blend(from: F64, to: F64, share: F64) -> F64 { from + (to - from) * share }

// Rises from 0 at 0 to 1 at 1, and is level at both ends and beyond them.
pub fn ease(share: F64) -> F64 {
  t = share.clamp(0.0, 1.0)
  t * t * (3.0 - 2.0 * t)
}
