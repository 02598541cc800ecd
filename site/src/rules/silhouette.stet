// The shape that the shark hunts for: an octopus at rest. It's the same in every picture, and says
// nothing of where the octopus is.
import ./body { Disc, Part }
import ./picture { Point }

// Four pixels in a line across the outline. The step from `inside` to `outside` crosses it, and the
// steps before and after show how much the skin and the ground change by themselves.
pub data Crossing { deeper: Point, inside: Point, outside: Point, beyond: Point }

// The pixels that the shark samples for one part of the body, measured from the body's middle.
pub data Region { skin: List<Point> = [], ground: List<Point> = [], outline: List<Crossing> = [] }

// How far from the outline the ground still counts as being beside the body.
pub const surround = 13
const extent = body.reach + surround

// Samples keep this far from the outline, so that the outline isn't taken for texture.
const margin = 2.2

// There's one for each Part, in order.
pub const regions = trace_regions()

fn trace_regions() -> List<Region> {
  discs = body.discs(body.at_rest)
  (left, right) = (discs.filter(disc => disc.x <= 0.0), discs.filter(disc => disc.x >= 0.0))
  var found = Part.all.map(_ => Region {})
  for y in -extent..=extent {
    for x in -extent..=extent {
      if x * x + y * y > extent * extent { continue }

      // One pixel in five is enough. A skewed lattice can't fall in step with any stripes.
      if (x + 2 * y) % 5 != 0 or is_near_eye(F64(x), F64(y)) { continue }
      found[Int(body.part_at(x, y))].add(if x < 0 { left } else { right }, F64(x), F64(y))
    }
  }

  found
}

// No wiring can hide the eyes, so it wouldn't be fair to look for them.
fn is_near_eye(x: F64, y: F64) -> Bool { body.eyes.any(eye => eye.depth_at(x, y) > -2.0 * margin) }

fn Region.add(edit self, discs: [Disc], x: F64, y: F64) {
  depth = depth_at(discs, x, y)
  if depth >= margin {
    @skin.push(point(x, y))
  } else if depth > -margin {
    if crossing_near(discs, x, y) is some(crossing) { @outline.push(crossing) }
  } else if depth > -F64(surround) {
    @ground.push(point(x, y))
  }
}

// Returns none in a gap between two arms that's too narrow to show any ground.
fn crossing_near(discs: [Disc], x: F64, y: F64) -> Crossing? {
  disc = nearest_disc(discs, x, y)
  angle = (y - disc.y).atan2(x - disc.x)
  crossing = Crossing {
    deeper: out_from(disc, angle, -4.5),
    inside: out_from(disc, angle, -1.5),
    outside: out_from(disc, angle, 1.5),
    beyond: out_from(disc, angle, 4.5),
  }

  is_clear =
    [crossing.outside, crossing.beyond].all(p => depth_at(discs, F64(p.x), F64(p.y)) < -0.5)
  if is_clear { crossing } else { none }
}

fn out_from(disc: Disc, angle: F64, distance: F64) -> Point {
  radius = disc.radius + distance
  point(disc.x + radius * angle.cos(), disc.y + radius * angle.sin())
}

fn nearest_disc(discs: [Disc], x: F64, y: F64) -> Disc {
  discs.max_by(disc => disc.depth_at(x, y)) else panic("a body has discs")
}

fn depth_at(discs: [Disc], x: F64, y: F64) -> F64 {
  var depth = -F64.infinity()
  for disc in discs { depth = max(depth, disc.depth_at(x, y)) }
  depth
}

fn point(x: F64, y: F64) -> Point { Point { x: nearest_pixel(x), y: nearest_pixel(y) } }
fn nearest_pixel(offset: F64) -> i16 { i16(offset.round().to_int_clamped(-extent, extent)) }
