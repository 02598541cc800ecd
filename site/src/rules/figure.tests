const water: Color = 0x0000ff
const place = Place { x: 200, y: 100 }

fn red_octopus(pose: Pose) -> Picture {
  var scene = Picture((_, _) => water)
  draw(edit scene, List.filled(cell_count, Tint { red: 1.0 }), place, pose)
  scene
}

test "the mantle has the skin's color, the pupils are dark, and ground shows beside the mantle" {
  scene = red_octopus(body.at_rest)
  expect scene.at(200, 66) == Tint { red: 1.0 }.color()
  expect scene.at(189, 95) == 0x1c1410 and scene.at(211, 95) == 0x1c1410
  expect scene.at(230, 55) == water
}

test "no arm is cut off at the edge of its reach" {
  pose = Pose { lift: each(0.0, 0.5, 1.0), stride: F64(each(0..26)) / 2.0 }
  expect body.discs(pose).all(disc => disc.x.hypot(disc.y) + disc.radius < F64(reach))
}

test "a resting octopus has one shape, whatever its last stride was" {
  expect red_octopus(Pose { stride: 2.0 }) == red_octopus(body.at_rest)
  expect red_octopus(Pose { lift: 1.0 }) != red_octopus(body.at_rest)
}
