const water: Color = 0x0000ff
const place = Place { x: 200, y: 100 }

fn red_octopus(pose: Pose) -> Picture {
  var scene = Picture((_, _) => water)
  draw(edit scene, List.filled(cell_count, Tint { red: 1.0 }), place, pose)
  scene
}

test "the mantle has the skin's color, the pupils are dark, and ground shows beside the mantle" {
  scene = red_octopus(body.at_rest)
  expect scene.at(200, 66) == Tint { red: 1.0 }.color()
  expect scene.at(189, 95) == 0x1c1410 and scene.at(211, 95) == 0x1c1410
  expect scene.at(230, 55) == water
}

test "no arm is cut off at the edge of its reach" {
  pose = Pose { lift: each(0.0, 0.5, 1.0), stride: F64(each(0..26)) / 2.0 }
  expect body.discs(pose).all(disc => disc.x.hypot(disc.y) + disc.radius < F64(reach))
}

test "a resting octopus has one shape, whatever its last stride was" {
  expect red_octopus(Pose { stride: 2.0 }) == red_octopus(body.at_rest)
  expect red_octopus(Pose { lift: 1.0 }) != red_octopus(body.at_rest)
}

test "no ground shows through the body, except on its soft rim" {
  pose = each(body.at_rest, Pose { lift: 0.5, stride: 1.0 }, Pose { lift: 1.0, stride: 4.0 })
  skin = List.filled(cell_count, Tint { yellow: 0.3, brown: each(0.0, 0.5, 1.0) })
  var on_black = Picture((_, _) => 0x000000), on_white = Picture((_, _) => 0xffffff)
  draw(edit on_black, skin, place, pose)
  draw(edit on_white, skin, place, pose)
  discs = body.discs(pose)
  var covered = 0
  for y in -reach..reach {
    for x in -reach..reach {
      if not discs.any(disc => disc.depth_at(F64(x), F64(y)) >= 1.0) { continue }
      expect on_black.at(place.x + x, place.y + y) == on_white.at(place.x + x, place.y + y)
      covered += 1
    }
  }

  expect covered > 4000
}
