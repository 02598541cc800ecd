// The octopus's shape, as a union of discs round the middle of its body.
import math { pi }

// No part of the octopus is ever this far from its middle.
pub const reach = 60

// The skin is a square of cells, of which the body shows some.
pub const side = 2 * reach
pub const cell_count = side * side

// The octopus's middle keeps this far inside the picture, so that its sensors fit.
pub const left = 96
pub const right = 672
pub const top = 80
pub const bottom = 176

// Where the middle of the octopus is on the seabed.
pub data Place { x: PlaceX, y: PlaceY }
pub type PlaceX = Int where left <= it <= right
pub type PlaceY = Int where top <= it <= bottom

pub fn Place.nearest(x: F64, y: F64) -> Place {
  Place { x: x.round().to_int_clamped(left, right), y: y.round().to_int_clamped(top, bottom) }
}

// `lift` goes from 0, lying flat and still, to 1, up and crawling. `stride` is in radians.
pub data Pose { lift: F64 = 0.0, stride: F64 = 0.0 }
pub const at_rest = Pose {}

pub table Part | title: Str {
  mantle       | "mantle"
  right_arms   | "right arms"
  front_arms   | "front arms"
  left_arms    | "left arms"
}

pub data Disc { x: F64, y: F64, radius: F64 }

// How far inside the disc a point is. It's negative outside.
pub fn Disc.depth_at(self, x: F64, y: F64) -> F64 {
  @radius - ((x - @x) * (x - @x) + (y - @y) * (y - @y)).sqrt()
}

pub const eyes = [Disc { x: -11.0, y: -5.0, radius: 3.6 }, Disc { x: 11.0, y: -5.0, radius: 3.6 }]

pub fn discs(pose: Pose) -> List<Disc> {
  var all: List<Disc> = [Disc { x: 0.0, y: 7.0, radius: 19.0 }]
  for eye in eyes { all.push(Disc { ..eye, radius: 8.0 }) }
  all.append(mantle(pose))
  for index in 0..4 {
    all.append(arm(index, pose))
    mirrored = arm(index, Pose { ..pose, stride: pose.stride + pi })
    all.append(mirrored.map(disc => Disc { ..disc, x: -disc.x }))
  }

  all
}

fn mantle(pose: Pose) -> List<Disc> {
  lean = 4.0 * pose.lift * (pose.stride / 2.0).sin()
  List.filled_by(13, step => {
    share = F64(step) / 12.0
    Disc { x: lean * share, y: -6.0 - 28.0 * share, radius: 14.0 + 8.5 * share }
  })
}

// The right arms, from the top down: which way each sets out, and how hard its tip curls.
const arm_shapes = [(-0.28, -6.4), (0.28, -6.2), (0.82, -6.4), (1.4, -6.6)]
const arm_steps = 40

fn arm(index: Int, pose: Pose) -> List<Disc> {
  (heading, curl) = arm_shapes[index]
  var chain = List<Disc>(), x = 0.0, y = 4.0
  for step in 0..arm_steps {
    share = F64(step) / F64(arm_steps)
    wave = 0.8 * pose.lift * share * (pose.stride + 2.2 * F64(index) - 6.0 * share).sin()
    angle = heading + curl * share.powi(4) + wave
    stretch = 2.35 - 1.45 * share
    x += stretch * angle.cos()
    y += stretch * angle.sin()
    chain.push(Disc { x, y, radius: 1.5 + 9.0 * (1.0 - share).pow(1.3) })
  }

  chain
}

// The part of the body that a point is on, or beside.
pub fn part_at(x: Int, y: Int) -> Part {
  if y < 0 and x.abs() < 16 - y * 2 / 3 { return :mantle }
  if y > 0 and x.abs() * 5 < y * 4 { return :front_arms }
  if x < 0 { :left_arms } else { :right_arms }
}
