// Sums up the color and the texture of some pixels, without keeping the pixels.
import math { pi, tau }
import ./picture { Color }
import ./tint { Density, darkness_of, density_of }

// The slopes are those of darkness, and these sums of their products are a structure tensor.
pub type Survey {
  count: F64 = 0.0,
  sum: Density = Density {},
  squares: Density = Density {},
  slope_xx: F64 = 0.0,
  slope_yy: F64 = 0.0,
  slope_xy: F64 = 0.0,
}

pub fn Survey.new() -> Survey { Survey {} }

// Counts one pixel of an image whose rows are `width` long. It needs a neighbor on every side.
pub fn Survey.add(edit self, pixels: [Color], width: Int, index: Int) {
  density = density_of(pixels[index])
  slope_x = (darkness_of(pixels[index + 1]) - darkness_of(pixels[index - 1])) / 2.0
  slope_y = (darkness_of(pixels[index + width]) - darkness_of(pixels[index - width])) / 2.0
  @count += 1.0
  @sum += density
  @squares += density * density
  @slope_xx += slope_x * slope_x
  @slope_yy += slope_y * slope_y
  @slope_xy += slope_x * slope_y
}

pub fn Survey.mean(self) -> Density { @sum / @count }

// The standard deviation of each channel.
pub fn Survey.spread(self) -> Density {
  variance = @squares / @count - @mean() * @mean()
  Density { red: root(variance.red), green: root(variance.green), blue: root(variance.blue) }
}

// Rounding can leave the variance of a flat color just below zero.
fn root(variance: F64) -> F64 { max(variance, 0.0).sqrt() }

// The mean square slope, and the parts of it that favor a direction. Opposite directions count as
// the same, so `upright` is upright lines against level ones, and `rising` is / against \.
pub data Weave { energy: F64 = 0.0, upright: F64 = 0.0, rising: F64 = 0.0 }
pub Weave is vector

pub fn Survey.weave(self) -> Weave {
  sums = Weave {
    energy: @slope_xx + @slope_yy,
    upright: @slope_xx - @slope_yy,
    rising: 2.0 * @slope_xy,
  }

  sums / @count
}

// This keeps flat ground from dividing by zero.
const least_energy = 1e-9

pub fn Weave.roughness(self) -> F64 { (@energy + least_energy).sqrt() }

// From 0 where no direction is favored, to 1 for parallel lines.
pub fn Weave.alignment(self) -> F64 { @upright.hypot(@rising) / (@energy + least_energy) }

// How far the lines lean clockwise from upright, where 1 is half a turn.
pub fn Weave.slant(self) -> F64 { (@rising.atan2(@upright) / tau).floor_mod(1.0) }

// The length in pixels of a wave that has this weave and this standard deviation.
pub fn Weave.wavelength(self, spread: F64) -> F64 { tau * spread / @roughness() }
