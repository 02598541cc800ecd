import ./design { Design }
import ./grounds { flat }
import ./lessons
import ./seabed
import ./tint { Tint }

test "the octopus never jumps, and never moves while the shark is in view" {
  dive = Dive(Design(), flat(Tint {}), 5)
  expect length_of(dive) == 16_000
  var last = frame_at(dive, 0).place
  for time in 0..=16_000 by 20 {
    frame = frame_at(dive, time)
    expect (frame.place.x - last.x).abs() <= 4 and (frame.place.y - last.y).abs() <= 4
    if frame.shark is not none { expect frame.place == last and frame.pose.lift == 0.0 }
    last = frame.place
  }

  expect last == dive.passes[3].place
}

test "the kept pictures and the drawn ones both show the octopus where its frame has it" {
  set_time_limit(120s)
  (design, ground) = (lessons.worked_example(:ripples), seabed.generate(:ripples, 4))
  dive = Dive(design, ground, 4)
  for time in 0..=16_000 by 400 {
    frame = frame_at(dive, time)
    skin = Skin(design, ground, frame.place)
    expect scene_at(dive, time, ground, skin) == scene_of(ground, skin, frame.place, frame.pose)
  }
}
