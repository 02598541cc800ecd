// Turns the rules' pictures into images that a canvas can draw.
import browser
import ../rules/picture { Color }

pub fn image_of(colors: [Color], width: Int) -> ImageData {
  var bytes = List.filled(colors.size * 4, u8(255))
  for i, color in colors {
    bytes[4 * i] = picture.red(color)
    bytes[4 * i + 1] = picture.green(color)
    bytes[4 * i + 2] = picture.blue(color)
  }

  ImageData(Uint8ClampedArray(bytes), width, sh: colors.size / width)
}
