// What each pattern block does. Every input is a whole signal, so any of them can vary over the
// skin.
import math { pi, tau }
import ./body { cell_count, reach, side }
import ./nodes { BlockKind }
import ./noise { Noise, blend, ease }
import ./sensors { wavelength }

// A level from 0 to 1 for each cell of the skin, row by row.
pub type Signal = List<F64>

// The skin's own irregularity. The octopus is born with it, and it has nothing to do with a seabed.
const birthmarks = Noise(-8)

pub fn signal_by(level_at: fn(Int, F64, F64) -> F64) -> Signal {
  var signal = even_signal(0.0)
  for row in 0..side {
    for column in 0..side {
      cell = row * side + column
      signal[cell] = level_at(cell, F64(column - reach), F64(row - reach)).clamp(0.0, 1.0)
    }
  }

  signal
}

pub fn even_signal(level: F64) -> Signal { List.filled(cell_count, level) }

// `a`, `b` and `c` are the block's inputs, in the order that nodes.stet lists them.
pub fn apply(kind: BlockKind, a: [F64], b: [F64], c: [F64]) -> Signal {
  match kind {
    :blur => box_blur(box_blur(a, b), b)
    :threshold => signal_by((cell, _, _) => ease((a[cell] - b[cell]) * 12.0 + 0.5))
    :stripes => signal_by((cell, x, y) => stripe_at(x, y, wavelength(a[cell]), pi * b[cell]))
    :spots => signal_by((cell, x, y) => spot_at(x, y, wavelength(a[cell])))
    :mottle => signal_by((cell, x, y) => mottle_at(x, y, wavelength(a[cell])))
    :overlay => signal_by((cell, _, _) => a[cell] + (b[cell] - 0.5) * c[cell])
    :mix => signal_by((cell, _, _) => blend(a[cell], b[cell], c[cell]))
    :invert => signal_by((cell, _, _) => 1.0 - a[cell])
  }
}

const widest_blur = 30.0

// Gives each cell the mean of a square round it. The radius is squared, for fine control of a
// slight blur.
fn box_blur(levels: [F64], radii: [F64]) -> Signal {
  sums = summed_areas(levels)
  signal_by((cell, _, _) => {
    radius = (radii[cell] * radii[cell] * widest_blur).round().to_int_clamped(0, side)
    (column, row) = (cell % side, cell / side)
    (left, right) = (max(column - radius, 0), min(column + radius + 1, side))
    (top, bottom) = (max(row - radius, 0), min(row + radius + 1, side))
    total = sums[corner(right, bottom)]
      - sums[corner(left, bottom)]
      - sums[corner(right, top)]
      + sums[corner(left, top)]
    total / F64((right - left) * (bottom - top))
  })
}

fn corner(column: Int, row: Int) -> Int { row * (side + 1) + column }

// For each corner between cells, the sum of all that's above it and to its left.
fn summed_areas(levels: [F64]) -> List<F64> {
  var sums = List.filled((side + 1) * (side + 1), 0.0)
  for row in 0..side {
    var in_row = 0.0
    for column in 0..side {
      in_row += levels[row * side + column]
      sums[corner(column + 1, row + 1)] = sums[corner(column + 1, row)] + in_row
    }
  }

  sums
}

fn stripe_at(x: F64, y: F64, size: F64, slant: F64) -> F64 {
  waver = 9.0 * birthmarks.at(x / 36.0, y / 36.0)
  0.5 + 0.5 * (tau * (x * slant.cos() + y * slant.sin() + waver) / size).sin()
}

// Empty at the middle of each spot, and full in the net between them.
fn spot_at(x: F64, y: F64, size: F64) -> F64 {
  (across, down) = (x / size * 0.95, y / size * 0.95)
  var nearest = 1.0
  for neighbor in 0..9 {
    row = down.floor() + F64(neighbor / 3 - 1)
    column = across.floor() + F64(neighbor % 3 - 1)
    dx = column + 0.1 + 0.8 * birthmarks.corner(column, row) - across
    dy = row + 0.1 + 0.8 * birthmarks.corner(column + 13.0, row + 7.0) - down
    nearest = min(nearest, dx * dx + dy * dy)
  }

  0.05 + 11.5 * nearest * nearest
}

fn mottle_at(x: F64, y: F64, size: F64) -> F64 {
  0.5 + 2.0 * (birthmarks.clouds(x / size * 1.9, y / size * 1.9) - 0.5)
}
