// Where everyone is at each moment of a dive. Times are in milliseconds from its start.
import ./body { Place, Pose }
import ./crawl { stride_a_second }
import ./dive { Dive, scene_of }
import ./noise { blend, ease }
import ./picture { Picture }
import ./shark { look }
import ./skin { Skin }

// In each stretch of the seabed, the octopus crawls to its resting place, and the shark passes.
const crawl_time = 1600
const pass_time = 2400
const stretch_time = crawl_time + pass_time

const entrance = Place { x: body.left, y: body.bottom }

// `shark` goes from -1 as it comes into view, through 0 as it looks, to 1 as it leaves.
pub data Frame { stretch: Int, place: Place, pose: Pose, shark: F64? }

pub fn length_of(dive: Dive) -> Int { dive.passes.size * stretch_time }

// When the shark looks, in this stretch.
pub fn look_time(stretch: Int) -> Int { stretch * stretch_time + crawl_time + pass_time / 2 }

// When the shark has had its last look, and has only to swim off.
pub fn last_look_time(dive: Dive) -> Int { look_time(dive.passes.size - 1) }

pub fn frame_at(dive: Dive, time: Int) -> Frame {
  require 0 <= time <= length_of(dive)

  stretch = min(time / stretch_time, dive.passes.size - 1)
  to = dive.passes[stretch].place
  elapsed = time - stretch * stretch_time
  if elapsed >= crawl_time {
    shark = F64(time - look_time(stretch)) / F64(pass_time / 2)
    return Frame { stretch, place: to, pose: body.at_rest, shark }
  }

  from = if stretch == 0 { entrance } else { dive.passes[stretch - 1].place }
  crawled = F64(elapsed) / F64(crawl_time)
  share = ease(crawled)
  place = Place.nearest(blend(F64(from.x), F64(to.x), share), blend(F64(from.y), F64(to.y), share))
  lift = ease(6.0 * min(crawled, 1.0 - crawled))
  Frame {
    stretch,
    place,
    pose: Pose { lift, stride: stride_a_second * F64(time) / 1000.0 },
    shark: none,
  }
}

// The picture at this time. `ground` and `skin` are only used for the crawls between the passes.
pub fn scene_at(dive: Dive, time: Int, ground: Picture, skin: Skin) -> Picture {
  // For as long as the shark is in view, the picture is the one from which it gave its verdict.
  claim if frame_at(dive, time) returns frame {
    pass = dive.passes[frame.stretch]
    if frame.shark is not none { result == pass.scene and look(result) == pass.verdict }
  }

  frame = frame_at(dive, time)
  if frame.shark is not none { return dive.passes[frame.stretch].scene }
  scene_of(ground, skin, frame.place, frame.pose)
}

// When the replay shows the shark looking, the octopus is where it was judged, in the same pose.
pub proof fn replay_shows_what_was_judged(dive: Dive, stretch: Int) {
  require 0 <= stretch < dive.passes.size

  claim look_time(stretch) <= length_of(dive)
  claim if frame_at(dive, look_time(stretch)) returns frame {
    frame.stretch == stretch
      and frame.place == dive.passes[stretch].place
      and frame.pose == body.at_rest
  }

  claim if frame_at(dive, look_time(stretch)) returns frame { frame.shark == 0.0 }
}
