fn into(node: NodeId, input: InputIndex = 0) -> Socket { Socket { node, input } }

test "a node can't feed itself" {
  var wiring = Wiring()
  expect wiring.connect(3, into(3)) fails WouldLoop {}
}

test "a long loop is refused, though its wires were laid backward" {
  var wiring = Wiring()
  for node in 1..node_count { wiring.connect(node, into(node - 1, input: node % 3)) }
  before = copy wiring
  expect wiring.connect(0, into(node_count - 1)) fails WouldLoop {}
  expect wiring == before
}

test "two routes to one node aren't a loop" {
  var wiring = Wiring()
  wiring.connect(5, into(4))
  wiring.connect(4, into(3))
  wiring.connect(5, into(3, input: 1))
  expect wiring.wires.size == 3
}

test "a wire can be turned round once it's unplugged" {
  var wiring = Wiring()
  wiring.connect(1, into(2))
  wiring.disconnect(into(2))
  wiring.connect(2, into(1))
  expect wiring.wires.keys() == [into(1)]
}

test "isolating a node leaves the other wires" {
  var wiring = Wiring()
  wiring.connect(1, into(2))
  wiring.connect(2, into(3))
  wiring.connect(1, into(3, input: 1))
  wiring.isolate(2)
  expect wiring.wires.keys() == [into(3, input: 1)]
}
