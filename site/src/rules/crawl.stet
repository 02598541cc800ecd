// An octopus that crawls to wherever it's sent, and then lies flat.
import ./body { Place, Pose }

const pixels_a_second = 150.0
const seconds_to_rise = 0.25

// How fast the arms wave, in radians.
pub const stride_a_second = 9.0

pub type Crawler { x: F64, y: F64, pub goal: Place, pub readonly pose: Pose = body.at_rest }

pub fn Crawler.new(start: Place, goal: Place) -> Crawler {
  Crawler { x: F64(start.x), y: F64(start.y), goal }
}

pub fn Crawler.place(self) -> Place { Place.nearest(@x, @y) }
pub fn Crawler.is_still(self) -> Bool { @place() == @goal and @pose.lift == 0.0 }

pub fn Crawler.advance(edit self, seconds: F64) {
  (dx, dy) = (F64(@goal.x) - @x, F64(@goal.y) - @y)
  step = pixels_a_second * seconds
  has_arrived = dx.hypot(dy) <= step
  share = if has_arrived { 1.0 } else { step / dx.hypot(dy) }
  @x += dx * share
  @y += dy * share

  rise = (if has_arrived { -seconds } else { seconds }) / seconds_to_rise
  @pose.lift = (@pose.lift + rise).clamp(0.0, 1.0)
  @pose.stride += stride_a_second * seconds
}

test "it rises, crawls straight to its goal without passing it, and lies flat" {
  var crawler = Crawler(Place { x: 100, y: 80 }, Place { x: 220, y: 170 })
  crawler.advance(0.5)
  expect crawler.place() == Place { x: 160, y: 125 } and crawler.pose.lift == 1.0
  crawler.advance(5.0)
  expect crawler.place() == Place { x: 220, y: 170 } and crawler.is_still()
}
