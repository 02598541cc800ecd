// Paints the small picture of a node's signal. Where the signal is full, so is the ink.
import browser
import ../rules/body { side }
import ../rules/nodes { Node }
import ../rules/tint { Tint }
import ./pixels

// A preview shows every other cell of the skin.
pub const preview_side = side / 2
const shades = 64

pub fn paint_preview(pen: CanvasRenderingContext2D, node: Node, signal: [F64]) {
  ramp = List.filled_by(shades + 1, shade => (ink_of(node) * (F64(shade) / F64(shades))).color())
  colors = List.filled_by(preview_side * preview_side, i => {
    level = signal[2 * (i / preview_side * side + i % preview_side)]
    ramp[(level * F64(shades) + 0.5).to_int_clamped(0, shades)]
  })

  pen.put_image_data(pixels.image_of(colors, preview_side), 0, 0)
}

fn ink_of(node: Node) -> Tint {
  match node {
    :sense(:yellowness) | :pigment(:yellow) => Tint { yellow: 1.0 }
    :sense(:redness) | :pigment(:red) => Tint { red: 1.0 }
    else => Tint { brown: 1.0 }
  }
}
