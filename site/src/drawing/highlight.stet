// Paints the explanation of a verdict: the part that it names, and a closer look at its clue.
import browser
import math { tau }
import ../rules/body { Part, Place }
import ../rules/clues { Clue }
import ../rules/dive { ring_radius }
import ../rules/picture { Picture, Point, height, width }
import ../rules/shark { Verdict }
import ../rules/silhouette { Crossing, Region }
import ./scene { sharpness }

const lens_radius = 54.0
const lens_y = 168.0
const lens_distance = 148
const lens_power = 2.0

// How far the lens's longest label reaches on each side of its middle.
const label_reach = 80

// These match the meters' colors in style.css.
table color_of(clue: Clue) -> Str {
  :edge    => "#5ee6ff"
  :shade   => "#ffd166"
  :texture => "#f99bff"
}

// Where the lens shows both a part and the ground beside it, without leaving the spotlight.
table focus_of(part: Part) -> Point {
  :mantle     => Point { x: 12, y: -42 }
  :right_arms => Point { x: 40, y: 4 }
  :front_arms => Point { x: 0, y: 44 }
  :left_arms  => Point { x: -40, y: 4 }
}

// Darkens everything but the octopus's place and the shark's spot, which may be the same.
pub fn paint_spotlight(pen: CanvasRenderingContext2D, place: Place, spot: Place, strength: F64) {
  pen.save()
  clip_out(pen, place)
  clip_out(pen, spot)
  pen.fill_style = "rgb(3 20 27 / {0.66 * strength})"
  pen.fill_rect(0, 0, width, height)
  pen.restore()
}

// Keeps what follows out of the spotlight at a place.
pub fn clip_out(pen: CanvasRenderingContext2D, place: Place) {
  pen.begin_path()
  pen.rect(0, 0, width, height)
  pen.arc(place.x, place.y, ring_radius, 0, tau)
  pen.clip(:evenodd)
}

// Keeps what follows in it.
pub fn clip_to(pen: CanvasRenderingContext2D, place: Place) {
  pen.begin_path()
  pen.arc(place.x, place.y, ring_radius, 0, tau)
  pen.clip()
}

// Names the shark's ring, on the side that's away from the octopus, so that it isn't taken for one
// of the marks.
pub fn label_ring(pen: CanvasRenderingContext2D, spot: Place, place: Place, strength: F64) {
  y = if spot.y <= place.y {
    max(spot.y - ring_radius - 5, 11)
  } else {
    min(spot.y + ring_radius + 13, height - 4)
  }

  begin_labels(pen, strength)
  pen.fill_style = "#ffffff"
  pen.shadow_color = "#04161d"
  pen.shadow_blur = 4
  pen.fill_text("The shark looked here", spot.x, y)
  pen.restore()
}

// The caller restores the pen.
fn begin_labels(pen: CanvasRenderingContext2D, strength: F64) {
  pen.save()
  pen.global_alpha = strength
  pen.text_align = :center
  pen.font = "600 11px system-ui, sans-serif"
}

// The lens goes beside the octopus, on the roomier side unless the shark's spot is there.
fn lens_x_for(place: Place, spot: Place) -> Int {
  // It's on the canvas, and clear of both spotlights.
  claim 80 <= result <= width - 80
  claim (result - place.x).abs() >= 148 and (result - spot.x).abs() >= 148

  step = if place.x > width / 2 { -lens_distance } else { lens_distance }
  if (place.x + step - spot.x).abs() >= lens_distance { return place.x + step }
  if label_reach <= place.x - step <= width - label_reach { place.x - step } else { spot.x + step }
}

// `spot` is where the shark looked, or the verdict's own place if there's no shark.
pub fn paint_clue(
  pen: CanvasRenderingContext2D,
  judged: Picture,
  verdict: Verdict,
  spot: Place,
  strength: F64,
) {
  (place, finding) = (verdict.place, verdict.strongest)
  (clue, region) = (finding.sign.clue, silhouette.regions[Int(finding.part)])
  lens_x = F64(lens_x_for(place, spot))
  begin_labels(pen, strength)

  // The lens copies from the canvas, so it goes before the marks.
  pen.save()
  open_lens(pen, lens_x, clue)
  match clue {
    :shade => compare_shades(pen, lens_x, judged, place, region)
    :edge | :texture => magnify(pen, lens_x, place, focus_of(finding.part))
  }

  pen.restore()
  pen.fill_style = color_of(clue)
  pen.fill_text("{clue.title} of the {finding.part.title}", lens_x, lens_y + lens_radius + 17.0)
  if clue == :edge {
    mark_edge(pen, judged, place, region.outline)
  } else {
    mark_part(pen, place, region)
  }

  pen.restore()
}

// Draws the lens's rim, and clips what follows to it.
fn open_lens(pen: CanvasRenderingContext2D, x: F64, clue: Clue) {
  pen.begin_path()
  pen.arc(x, lens_y, lens_radius, 0, tau)
  pen.stroke_style = color_of(clue)
  pen.line_width = 6
  pen.stroke()
  pen.clip()
}

fn magnify(pen: CanvasRenderingContext2D, lens_x: F64, place: Place, focus: Point) {
  (scale, radius, size) = (F64(sharpness), lens_radius / lens_power, 2.0 * lens_radius)
  left = (F64(place.x + focus.x) - radius) * scale
  top = (F64(place.y + focus.y) - radius) * scale
  side = 2.0 * radius * scale
  pen.translate(lens_x - lens_radius, lens_y - lens_radius)
  pen.draw_image(pen.canvas, left, top, side, side, 0, 0, size, size)
}

// Fills each half of the lens with a mean color that the shark compared.
fn compare_shades(
  pen: CanvasRenderingContext2D,
  lens_x: F64,
  judged: Picture,
  place: Place,
  region: Region,
) {
  for (label, points, left) in [
    ("skin", region.skin, lens_x - lens_radius),
    ("ground", region.ground, lens_x),
  ] {
    color = clues.survey_of(judged, place, points).mean().color()
    pen.fill_style = "#{Int(color).hex(6)}"
    pen.fill_rect(left, lens_y - lens_radius, lens_radius, 2.0 * lens_radius)
    pen.fill_style = if picture.green(color) > 120 { "#04161d" } else { "#ffffff" }
    pen.fill_text(label, left + lens_radius / 2.0, lens_y + 4.0)
  }
}

// The line is thickest where the edge shows most.
fn mark_edge(pen: CanvasRenderingContext2D, judged: Picture, place: Place, outline: [Crossing]) {
  steps = outline.map(crossing => clues.steps_over(judged, place, [crossing]).across)
  usual = math.sum(steps) / F64(steps.size) + 0.001
  pen.begin_path()
  for i, crossing in outline {
    add_dot(pen, place, crossing.outside, min(0.7 + steps[i] / usual, 2.6))
  }

  fill_marks(pen)
}

// Traces the part's outline, and dots the skin that the shark sampled.
fn mark_part(pen: CanvasRenderingContext2D, place: Place, region: Region) {
  pen.begin_path()
  for crossing in region.outline { add_dot(pen, place, crossing.outside, 1.2) }
  for point in region.skin { add_dot(pen, place, point, 0.6) }
  fill_marks(pen)
}

// A dark halo keeps the marks clear on pale ground.
fn fill_marks(pen: CanvasRenderingContext2D) {
  pen.shadow_color = "#04161d"
  pen.shadow_blur = 4
  pen.fill()
}

fn add_dot(pen: CanvasRenderingContext2D, place: Place, point: Point, radius: F64) {
  (x, y) = (F64(place.x + point.x) + 0.5, F64(place.y + point.y) + 0.5)
  pen.move_to(x + radius, y)
  pen.arc(x, y, radius, 0, tau)
}
