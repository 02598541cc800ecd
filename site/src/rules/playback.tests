import ./design { Design }
import ./grounds { flat }
import ./tint { Tint }

test "the octopus never jumps, and never moves while the shark is in view" {
  dive = Dive(Design(), flat(Tint {}), 5)
  expect length_of(dive) == 16_000
  var last = frame_at(dive, 0).place
  for time in 0..=16_000 by 20 {
    frame = frame_at(dive, time)
    expect (frame.place.x - last.x).abs() <= 4 and (frame.place.y - last.y).abs() <= 4
    if frame.shark is not none { expect frame.place == last and frame.pose.lift == 0.0 }
    last = frame.place
  }

  expect last == dive.passes[3].place
}
