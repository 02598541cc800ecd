// Paints the seabed and the sensors. The pen is left scaled to the picture's own pixels.
import browser
import ../rules/body { Place }
import ../rules/picture { Picture, height, width }
import ../rules/sensors { Sensor, patch_side }
import ./pixels

// The canvas has this many pixels across each of the picture's, so that lines on top are sharp.
pub const sharpness = 2

pub fn paint_picture(pen: CanvasRenderingContext2D, shown: Picture) {
  // Raw pixels can't be scaled as they're put down, so they're put in a corner and stretched.
  pen.put_image_data(pixels.image_of(shown.pixels, width), 0, 0)
  pen.set_transform(sharpness, 0, 0, sharpness, 0, 0)
  pen.draw_image(pen.canvas, 0, 0, width, height, 0, 0, width, height)
}

// Marks the corners of each patch that the octopus senses.
pub fn paint_sensors(pen: CanvasRenderingContext2D, place: Place) {
  corner = 5
  pen.save()
  pen.set_line_dash([2 * corner, patch_side - 2 * corner])
  pen.line_dash_offset = corner
  pen.line_width = 1.2
  pen.stroke_style = "#e6fffb"
  pen.shadow_color = "#00242c"
  pen.shadow_blur = 3
  for sensor in Sensor.all {
    (x, y) = (place.x + sensor.x - patch_side / 2, place.y + sensor.y - patch_side / 2)
    pen.stroke_rect(x, y, patch_side, patch_side)
  }

  pen.restore()
}
