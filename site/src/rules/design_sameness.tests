test "a design looks and works like another unless a block, a wire or a knob differs" {
  var plain = Design()
  radius = Socket { node: added(edit plain, :blur), input: 1 }
  var other = copy plain
  for setting in [70, 50] { other.set_knob(radius, setting) }
  other.connect(sense_id(:grain), pigment_socket(:red))
  other.disconnect(pigment_socket(:red))
  expect other != plain and other.looks_and_works_like(plain) and plain.looks_and_works_like(other)
  match each(0..3) {
    0 => other.move(radius.node, Position { x: 1, y: 0 })
    1 => other.connect(sense_id(:grain), radius)
    else => other.set_knob(radius, 51)
  }

  expect not other.looks_and_works_like(plain) and not plain.looks_and_works_like(other)
}

test "a design works like another wherever its blocks are, and whatever is under its wires" {
  plain = chain([:blur, :invert])
  var other = chain([:invert, :blur])
  other.move(10, Position { x: 300, y: 40 })
  other.set_knob(pigment_socket(:brown), 77)
  for setting in [70, 50] { other.set_knob(Socket { node: 11, input: 1 }, setting) }
  expect other.works_like(plain) and plain.works_like(other)
  match each(0..6) {
    0 => other.set_knob(Socket { node: 11, input: 1 }, 51)
    1 => other.set_knob(pigment_socket(:red), 1)
    2 => other.connect(11, pigment_socket(:brown))
    3 => other.disconnect(Socket { node: 11, input: 0 })
    4 => { _ = added(edit other, :invert) }
    else => other.remove(10)
  }

  expect not other.works_like(plain) and not plain.works_like(other)
}
