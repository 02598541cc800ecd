import ./clues { Sign }
import ./figure
import ./grounds { flat, middle, waves }
import ./tint { Tint, density_of }

const sand = Tint { yellow: 0.4, red: 0.3, brown: 0.35 }

// An octopus whose skin is cut from another picture.
fn wearing(cloth: Picture, ground: Picture, place: Place = middle) -> Picture {
  skin = List.filled_by(body.cell_count, cell => {
    (x, y) = (cell % body.side - body.reach, cell / body.side - body.reach)
    density_of(cloth.at(place.x + x, place.y + y)).tint()
  })

  var scene = copy ground
  figure.draw(edit scene, skin, place, body.at_rest)
  scene
}

test "the shark finds a gaudy octopus wherever it lies" {
  place = Place { x: each(96, 304, 672), y: each(80, 176) }
  verdict = look(wearing(flat(Tint { red: 1.0 }), waves(12.0, 30.0), place: place))
  expect verdict.place == place and verdict.is_strike()
}

test "the shark passes over bare ground, and over a perfect match" {
  ground = if each(true, false) { flat(sand) } else { waves(12.0, 30.0) }
  expect not look(ground).is_strike()
  expect not inspect(wearing(ground, ground), middle).is_strike()
}

test "a wrong shade is blamed on the pigment that's wrong" {
  (error, sign) = each(
    (Tint { brown: 0.2 }, Sign.darker),
    (Tint { brown: -0.2 }, Sign.paler),
    (Tint { red: 0.3 }, Sign.redder),
    (Tint { red: -0.3 }, Sign.less_red),
    (Tint { yellow: 0.4 }, Sign.yellower),
    (Tint { yellow: -0.4 }, Sign.less_yellow),
  )

  verdict = look(wearing(flat(sand + error), flat(sand)))
  expect verdict.is_strike() and verdict.strongest.sign == sign
}

test "a skin that's darker than the ground isn't called paler for its lack of brown, or the reverse" {
  (error, sign) = each(
    (Tint { yellow: 0.4, red: 0.3, brown: -0.22 }, Sign.redder),
    (Tint { yellow: -0.4, red: -0.3, brown: 0.22 }, Sign.less_red),
  )

  is_darker = density_of((sand + error).color()).green > density_of(sand.color()).green
  expect is_darker == (error.brown < 0.0)
  verdict = look(wearing(flat(sand + error), flat(sand)))
  expect verdict.is_strike() and verdict.strongest.sign == sign
}

test "a wrong texture is named for what's wrong with it" {
  (cloth, sign) = match each(0..3) {
    0 => (flat(Tint { brown: 0.35 }), Sign.plainer)
    1 => (waves(14.0, 120.0), Sign.wrong_way)
    else => (waves(5.0, 30.0), Sign.sharper)
  }

  verdict = look(wearing(cloth, waves(14.0, 30.0)))
  expect verdict.place == middle and verdict.is_strike() and verdict.strongest.sign == sign
  expect verdict.strength_of(:shade) < 50
}

test "the right stripes, half a step out, are given away by their edge" {
  ground = waves(16.0, 0.0)
  shifted = Picture((x, y) => ground.at((x + 8) % picture.width, y))
  verdict = look(wearing(shifted, ground))
  expect verdict.place == middle and verdict.strongest.sign == :outline
  expect verdict.strength_of(:edge) == verdict.strongest.strength
}

test "the shark names the part that's wrong" (part: Part) {
  cloth = Picture((x, y) => {
    is_stained = body.part_at(x - middle.x, y - middle.y) == part
    (if is_stained { sand + Tint { red: 0.5 } } else { sand }).color()
  })

  verdict = look(wearing(cloth, flat(sand)))
  expect verdict.place == middle and verdict.strongest.part == part
}
