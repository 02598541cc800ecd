// Draws the octopus into a picture of the seabed.
import ./body { Disc, Place, Pose, cell_count, reach, side }
import ./noise { blend }
import ./picture { Color, Picture, height, mix, width }
import ./tint { Tint }

// Whether a pixel is near enough for the octopus to cover it, in any pose.
pub fn may_hide(place: Place, x: Int, y: Int) -> Bool {
  (x - place.x) * (x - place.x) + (y - place.y) * (y - place.y) < reach * reach
}

// `skin` has the pigments of each cell, row by row.
pub fn draw(edit scene: Picture, skin: [Tint], place: Place, pose: Pose) {
  claim every y in 0..height {
    every x in 0..width {
      may_hide(place, x, y) or scene.at(x, y) == (old scene).at(x, y)
    }
  }

  relief = Relief(pose)
  for cell in side..cell_count - side {
    (x, y) = (place.x + cell % side - reach, place.y + cell / side - reach)
    if not may_hide(place, x, y) { continue }
    scene.set(x, y, relief.color_over(scene.at(x, y), cell, skin[cell]))
  }
}

// For each cell, how much of it the body covers, and how high the body stands there.
data Relief { cover: List<F64>, heights: List<F64>, lift: F64 }

fn Relief.new(pose: Pose) -> Relief {
  flat = List.filled(cell_count, 0.0)
  var relief = Relief { cover: flat, heights: flat, lift: pose.lift }
  for disc in body.discs(pose) { relief.raise(disc) }
  relief
}

fn Relief.raise(edit self, disc: Disc) {
  for row in cell_at(disc.y - disc.radius - 1.0)..cell_at(disc.y + disc.radius + 2.0) {
    for column in cell_at(disc.x - disc.radius - 1.0)..cell_at(disc.x + disc.radius + 2.0) {
      (dx, dy) = (F64(column - reach) - disc.x, F64(row - reach) - disc.y)
      square_height = disc.radius * disc.radius - dx * dx - dy * dy

      // Most cells are inside a higher disc already, and need no square root.
      cell = row * side + column
      if @cover[cell] < 1.0 {
        @cover[cell] = max(@cover[cell], min(square_height / (2.0 * disc.radius) + 0.5, 1.0))
      }

      if square_height > @heights[cell] * @heights[cell] { @heights[cell] = square_height.sqrt() }
    }
  }
}

fn cell_at(offset: F64) -> Int { (offset + F64(reach)).to_int_clamped(0, side) }

// A crawling octopus stands out from the ground. At rest it flattens, and is only faintly shaded.
fn Relief.color_over(self, ground: Color, cell: Int, pigment: Tint) -> Color {
  shaded_ground = mix(ground, 0x081418, @shadow_at(cell))
  if @cover[cell] == 0.0 { return shaded_ground }
  slope = @heights[cell - 1] + @heights[cell - side] - @heights[cell + 1] - @heights[cell + side]
  shading = slope.clamp(-4.0, 6.0) * blend(0.009, 0.06, @lift)
  color = mix(pigment.color(), if shading < 0.0 { 0xffffff } else { 0x180c10 }, shading.abs())
  mix(shaded_ground, with_eyes(color, cell), @cover[cell])
}

fn Relief.shadow_at(self, cell: Int) -> F64 { 0.3 * @lift * (@cover.get(cell - 3 * side) else 0.0) }

// An octopus's pupil is a level bar.
fn with_eyes(color: Color, cell: Int) -> Color {
  (x, y) = (F64(cell % side - reach), F64(cell / side - reach))
  eye = body.eyes[if x < 0.0 { 0 } else { 1 }]
  depth = eye.depth_at(x, y)
  if depth <= 0.0 { return color }
  if depth > 1.0 and 0.0 <= y - eye.y <= 1.0 { return 0x1c1410 }
  mix(color, 0xfff0c0, 0.6 * min(depth, 1.0))
}
