import ./grounds { flat, middle, waves }

test "flat ground has its color, and no texture" {
  report = sense(flat(Tint { yellow: 0.4, red: 0.1, brown: 0.25 }), middle)
  expect report.tints.size == 6
  for read in report.tints {
    expect (read.yellow - 0.4).abs() < 0.01 and (read.red - 0.1).abs() < 0.01
    expect (read.brown - 0.25).abs() < 0.01
  }

  expect report.contrast < 0.001 and report.grain == 0.0 and report.streaks == 0.0
}

test "each sensor reads its own side" {
  ground = Picture((x, y) => Tint { brown: if x > 384 and y < 100 { 0.8 } else { 0.0 } }.color())
  tints = sense(ground, middle).tints
  expect Sensor.all.filter(sensor => tints[Int(sensor)].brown > 0.1) == [Sensor.upper_right]
}

test "waves are reported with their depth, their length and their lean" {
  degrees = each(20.0, 90.0, 135.0)
  report = sense(waves(14.0, degrees), middle)
  expect (report.contrast - 0.3).abs() < 0.02
  expect (wavelength(report.grain) - 14.0).abs() < 1.0
  expect (report.slant * 180.0 - degrees).abs() < 1.0
  expect report.streaks > 0.95
}

test "the octopus doesn't sense its own skin, in any corner or pose" {
  place = Place { x: each(96, 672), y: each(80, 176) }
  ground = waves(14.0, 30.0)
  var covered = copy ground
  skin = List.filled(body.cell_count, Tint { red: 1.0 })
  figure.draw(edit covered, skin, place, body.Pose { lift: each(0.0, 1.0), stride: 2.0 })
  expect covered != ground and sense(covered, place) == sense(ground, place)
}
