// Paints the shark as it passes. None of this is in the picture that it judges.
import browser
import math { pi, tau }
import ../rules/body { Place }
import ../rules/dive { Pass, ring_radius }
import ../rules/noise { blend, ease }
import ../rules/picture { width }

const lane = 50.0
const length = 200.0

// The shark comes from the roomier side. This is 1 if it swims to the right, and otherwise -1.
fn heading_to(place: Place) -> F64 {
  if place.x > width / 2 { 1.0 } else { -1.0 }
}

// How hard the shark is looking, from 0 to 1. `progress` is a Frame's `shark`.
pub fn attention(progress: F64) -> F64 { ease(3.0 - 5.0 * progress.abs()) }

pub fn paint_pass(pen: CanvasRenderingContext2D, pass: Pass, progress: F64) {
  target = pass.verdict.place
  if pass.verdict.is_strike() and progress > 0.15 {
    paint_cloud(pen, target, ease((progress - 0.15) / 0.45), is_ink: pass.is_found())
  }

  // It slows as it looks, and swerves out of its lane only to strike.
  heading = heading_to(target)
  x = F64(target.x) + heading * (1000.0 * progress.powi(3) + 70.0 * progress - 90.0)
  swerve = if pass.verdict.is_strike() { ease((progress - 0.1) / 0.35) } else { 0.0 }
  pen.save()
  pen.translate(x, blend(lane, F64(target.y), swerve))
  pen.scale(heading, 1)
  pen.rotate(0.35 * (pi * swerve).sin())
  paint_shark(pen, 11.0 * progress)
  pen.restore()
}

// Rings the place that the shark is looking at.
pub fn paint_gaze(pen: CanvasRenderingContext2D, target: Place, progress: F64) {
  pen.save()
  pen.global_alpha = attention(progress)
  pen.stroke_style = "#ffffff"
  pen.line_width = 1.5
  pen.set_line_dash([6, 5])
  pen.line_dash_offset = 40.0 * progress
  pen.begin_path()
  pen.arc(target.x, target.y, blend(100.0, F64(ring_radius), attention(progress)), 0, tau)
  pen.stroke()
  pen.restore()
}

// An octopus that's struck at gets away behind its ink. A rock only gives up some silt.
fn paint_cloud(pen: CanvasRenderingContext2D, at: Place, growth: F64, is_ink: Bool) {
  color = if is_ink { "20 10 32" } else { "222 208 178" }
  for puff in 0..12 {
    (angle, distance) = (2.4 * F64(puff), 5.0 * F64(puff) * growth)
    (x, y) = (F64(at.x) + distance * angle.cos(), F64(at.y) + distance * angle.sin())
    radius = 1.0 + 52.0 * growth
    fill = pen.create_radial_gradient(x, y, 0, x, y, radius)
    fill.add_color_stop(0.3, "rgb({color} / {if is_ink { 0.85 } else { 0.5 * (1.0 - growth) }})")
    fill.add_color_stop(1, "rgb({color} / 0)")
    pen.fill_style = fill
    pen.fill_rect(x - radius, y - radius, 2.0 * radius, 2.0 * radius)
  }
}

// Outlines are lists of how far back from the nose a point is, from 0 to 1, and how far out.
const flank = [
  (0.0, 0.0), (0.0, 7.0), (0.07, 16.0), (0.2, 21.0), (0.35, 22.0), (0.55, 16.0), (0.72, 8.0),
  (0.86, 3.0), (0.93, 3.0),
]

const side_fin = [(0.22, 12.0), (0.24, 32.0), (0.4, 58.0), (0.42, 58.0), (0.36, 30.0), (0.41, 12.0)]
const rear_fin = [(0.58, 8.0), (0.63, 21.0), (0.72, 27.0), (0.68, 13.0), (0.72, 2.0)]

const tail = [
  (0.82, 0.0), (0.92, -9.0), (1.08, -24.0), (1.09, -23.0), (0.96, 0.0), (1.01, 17.0), (1.0, 18.0),
  (0.9, 6.0),
]

const back_fin = [(0.3, 0.0), (0.4, -7.0), (0.52, -11.0), (0.47, -2.0), (0.53, 2.0), (0.36, 3.0)]

// Its nose is at the origin, and points right. `beat` is the phase of its tail, in radians.
fn paint_shark(pen: CanvasRenderingContext2D, beat: F64) {
  pen.shadow_color = "rgb(0 14 20 / 0.45)"
  pen.shadow_blur = 22
  pen.shadow_offset_y = 28
  pen.fill_style = "#3d5866"
  for fin in [side_fin[..], rear_fin[..]] {
    fill_outline(pen, fin, beat)
    fill_outline(pen, mirrored(fin), beat)
  }

  fill_outline(pen, tail, beat)
  hide = pen.create_linear_gradient(0, -22, 0, 22)
  hide.add_color_stop(0, "#9db6c0")
  hide.add_color_stop(0.4, "#5b7887")
  hide.add_color_stop(1, "#38515f")
  pen.fill_style = hide
  fill_outline(pen, mirrored(flank) + flank, beat)

  pen.shadow_color = "transparent"
  pen.fill_style = "#2c4350"
  fill_outline(pen, back_fin, beat)
  paint_face(pen)
}

fn paint_face(pen: CanvasRenderingContext2D) {
  pen.fill_style = "#0b1419"
  pen.stroke_style = "#2c4350"
  pen.line_width = 0.9
  for side in [-1.0, 1.0] {
    pen.begin_path()
    pen.ellipse(-16, 12.0 * side, 3, 1.7, -0.3 * side, 0, tau)
    pen.fill()
    pen.begin_path()
    for gill in [-35.0, -39.0, -43.0, -47.0] {
      pen.move_to(gill, 12.0 * side)
      pen.line_to(gill - 2.0, 19.0 * side)
    }

    pen.stroke()
  }
}

fn mirrored(outline: [(F64, F64)]) -> List<(F64, F64)> {
  outline.reversed().map(((back, out)) => (back, -out))
}

// Bends an outline with the swimming body, and rounds its corners.
fn fill_outline(pen: CanvasRenderingContext2D, outline: [(F64, F64)], beat: F64) {
  points = outline.map(
    ((back, out)) => (-length * back, out + 15.0 * back * back * (beat - 4.5 * back).sin())
  )
  pen.begin_path()
  for i in 0..=points.size {
    (corner, next) = (points[i % points.size], points[(i + 1) % points.size])
    (x, y) = ((corner.0 + next.0) / 2.0, (corner.1 + next.1) / 2.0)
    if i == 0 { pen.move_to(x, y) } else { pen.quadratic_curve_to(corner.0, corner.1, x, y) }
  }

  pen.fill()
}
