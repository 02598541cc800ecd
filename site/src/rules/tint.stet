// How three layers of pigment make a color, and how a color is read back as pigment.
import ./picture { Color }

// How far each layer is spread, from 0 to 1.
pub data Tint { yellow: F64 = 0.0, red: F64 = 0.0, brown: F64 = 0.0 }
pub Tint is vector

// How much red, green and blue light is soaked up. It's a logarithm, so layers simply add.
pub data Density { red: F64 = 0.0, green: F64 = 0.0, blue: F64 = 0.0 }
pub Density is vector

pub fn Density.times(self, other: Density) -> Density {
  Density { red: @red * other.red, green: @green * other.green, blue: @blue * other.blue }
}

const bare_skin: Color = 0xeef5ee
const yellow_layer = Density { red: 0.02, green: 0.28, blue: 1.7 }
const red_layer = Density { red: 0.16, green: 1.5, blue: 1.3 }
pub const brown_layer = Density { red: 1.55, green: 1.85, blue: 2.0 }

// These two tables save a logarithm or a power for each channel of each pixel.
const steps = 256.0
const light_let_through = List.filled_by(1536, step => (-F64(step) / steps).exp())
const logarithms = List.filled_by(256, level => F64(max(level, 1)).ln())

pub fn Tint.color(self) -> Color {
  density = yellow_layer * @yellow.clamp(0.0, 1.0)
    + red_layer * @red.clamp(0.0, 1.0)
    + brown_layer * @brown.clamp(0.0, 1.0)
  density.color()
}

pub fn Density.color(self) -> Color {
  picture.rgb(
    dimmed(picture.red(bare_skin), @red),
    dimmed(picture.green(bare_skin), @green),
    dimmed(picture.blue(bare_skin), @blue),
  )
}

fn dimmed(light: u8, density: F64) -> u8 {
  share = light_let_through[(density * steps + 0.5).to_int_clamped(0, 1535)]
  u8((F64(light) * share + 0.5).to_int_clamped(0, 255))
}

pub fn density_of(color: Color) -> Density {
  Density {
    red: logarithms[picture.red(bare_skin)] - logarithms[picture.red(color)],
    green: darkness_of(color),
    blue: logarithms[picture.blue(bare_skin)] - logarithms[picture.blue(color)],
  }
}

// Light and dark are judged by green, to which eyes in the sea are most sensitive.
pub fn darkness_of(color: Color) -> F64 {
  logarithms[picture.green(bare_skin)] - logarithms[picture.green(color)]
}

// The pigments that would soak up this light, by Cramer's rule.
pub fn Density.tint(self) -> Tint {
  Tint {
    yellow: determinant(self, red_layer, brown_layer),
    red: determinant(yellow_layer, self, brown_layer),
    brown: determinant(yellow_layer, red_layer, self),
  } / determinant(yellow_layer, red_layer, brown_layer)
}

fn determinant(a: Density, b: Density, c: Density) -> F64 {
  a.red * (b.green * c.blue - b.blue * c.green)
    - a.green * (b.red * c.blue - b.blue * c.red)
    + a.blue * (b.red * c.green - b.green * c.red)
}

// How different two colors look. Blue counts for the least.
pub fn Density.distance_to(self, other: Density) -> F64 {
  gap = self - other
  (0.35 * gap.red * gap.red + 0.5 * gap.green * gap.green + 0.15 * gap.blue * gap.blue).sqrt()
}
