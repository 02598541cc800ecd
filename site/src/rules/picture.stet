// The seabed as it's seen from above, with or without the octopus on it.
import ./noise { blend }

pub const width = 768
pub const height = 256

// Red, green and blue, as in 0xRRGGBB.
pub type Color = u32

pub fn rgb(red: u8, green: u8, blue: u8) -> Color { (u32(red) << 16) | (u32(green) << 8) | blue }
pub fn red(color: Color) -> u8 { u8.wrap(color >> 16) }
pub fn green(color: Color) -> u8 { u8.wrap(color >> 8) }
pub fn blue(color: Color) -> u8 { u8.wrap(color) }

// Lays one color over another. `share` goes from 0 to 1.
pub fn mix(under: Color, over: Color, share: F64) -> Color {
  if share == 0.0 { return under }
  rgb(
    mix_level(red(under), red(over), share),
    mix_level(green(under), green(over), share),
    mix_level(blue(under), blue(over), share),
  )
}

fn mix_level(under: u8, over: u8, share: F64) -> u8 {
  u8((blend(F64(under), F64(over), share) + 0.5).to_int_clamped(0, 255))
}

// A pixel of a picture, or a step from one pixel to another. y points down.
pub data Point { x: i16, y: i16 }

// A picture holds colors and nothing else, so it can't tell anyone what's in it, or where.
pub type Picture { pub readonly pixels: List<Color> } where pixels.size == width * height

pub fn Picture.new(color_at: fn(Int, Int) -> Color) -> Picture {
  Picture { pixels: List.filled_by(width * height, i => color_at(i % width, i / width)) }
}

pub fn Picture.at(self, x: Int, y: Int) -> Color {
  require 0 <= x < width and 0 <= y < height

  @pixels[y * width + x]
}

pub fn Picture.set(edit self, x: Int, y: Int, color: Color) {
  require 0 <= x < width and 0 <= y < height

  @pixels[y * width + x] = color
}
