import random
import ./design { Position, pigment_socket, sense_id }
import ./figure
import ./grounds { flat, middle, waves }
import ./nodes { BlockKind }

const corner = Position { x: 0, y: 0 }

test "a pigment follows its knob until it's wired, and again once it's unplugged" {
  ground = flat(Tint { yellow: 0.6, red: 0.2 })
  var design = Design()
  design.set_knob(pigment_socket(:red), 90)
  expect Skin(design, ground, middle).tints()[0] == Tint { red: 0.9 }
  design.connect(sense_id(:yellowness), pigment_socket(:red))
  expect Skin(design, ground, middle).tints()[0].red.round_to(2) == 0.6
  design.disconnect(pigment_socket(:red))
  expect Skin(design, ground, middle).tints()[0] == Tint { red: 0.9 }
}

test "a block can feed one that was added before it" {
  var design = Design()
  mix = design.add(:mix, corner) else panic("the board has room")
  invert = design.add(:invert, corner) else panic("the board has room")
  design.connect(mix, pigment_socket(:brown))
  design.connect(invert, Socket { node: mix, input: 1 })
  design.connect(sense_id(:darkness), Socket { node: invert, input: 0 })

  // Half way from 0 to 1 - 0.2.
  expect Skin(design, flat(Tint { brown: 0.2 }), middle).tints()[0].brown.round_to(2) == 0.4
}

// Up to six blocks, after many edits in no order. Some of the wires are refused.
fn tangled_design(seed: Int) -> Design {
  var design = Design(), rng = random.new(seed)
  for _ in 0..200 {
    socket = Socket { node: 7 + rng.below(9), input: rng.below(3) }
    match rng.below(20) {
      0 => design.remove(socket.node)
      1 => design.disconnect(socket)
      2..=5 => design.set_knob(socket, rng.below(101))
      6..=9 if design.blocks.size < 6 => { _ = design.add(BlockKind.all[rng.below(8)], corner) }
      else => design.connect(rng.below(16), socket) catch _ {}
    }
  }

  design
}

// Works out a signal by following the wires back to the senses, with no order to rely on.
fn traced_back(design: Design, senses: [Signal], id: NodeId) -> Signal {
  node = design.node(id) else return []
  inputs = List.filled_by(3, input => {
    socket = Socket { node: id, input }
    from = design.source(socket) else return even_signal(F64(design.knob(socket)) / 100.0)
    traced_back(design, senses, from)
  })

  match node {
    :sense(_) => senses[id]
    :pigment(_) => inputs[0]
    :block(kind) => filters.apply(kind, inputs[0], inputs[1], inputs[2])
  }
}

test "in a tangled design, each signal is what tracing its wires back gives" (seed: u32) {
  set_time_limit(120s)
  (design, ground) = (tangled_design(seed), waves(12.0, 40.0))
  senses = Skin(Design(), ground, middle).signals
  skin = Skin(design, ground, middle)
  for id in 0..node_count { expect skin.signals[id] == traced_back(design, senses, id) }
}

test "each sensor serves the skin on its own side" (sensor: Sensor) {
  expect sensor_for(F64(sensor.x) / 2.0, F64(sensor.y) / 2.0) == sensor
}

test "paint beneath the octopus changes no signal, but one pixel of it in a patch does" {
  ground = waves(12.0, 40.0)
  beneath =
    Picture((x, y) => if figure.may_hide(middle, x, y) { 0xff00ff } else { ground.at(x, y) })
  expect Skin(Design(), beneath, middle) == Skin(Design(), ground, middle)

  var beside = copy ground
  beside.set(middle.x + 75, middle.y, 0xff00ff)
  expect Skin(Design(), beside, middle) != Skin(Design(), ground, middle)
}

// The top left corners of the 28 by 28 patches round `middle`.
const patch_corners = [(445, 114), (418, 180), (322, 180), (295, 114), (322, 48), (418, 48)]

test "paint on everything but the six patches changes no signal" {
  ground = waves(12.0, 40.0)
  painted = Picture((x, y) => {
    is_sensed = patch_corners.any(((left, top)) => left <= x < left + 28 and top <= y < top + 28)
    if is_sensed { ground.at(x, y) } else { 0xff00ff }
  })

  expect Skin(Design(), painted, middle) == Skin(Design(), ground, middle)
}

test "every patch is sensed right out to each of its sides" {
  ground = waves(12.0, 40.0)
  unpainted = Skin(Design(), ground, middle)
  for (left, top) in patch_corners {
    for (x, y) in [(0, 14), (27, 14), (14, 0), (14, 27)] {
      var painted = copy ground
      painted.set(left + x, top + y, 0xff00ff)
      expect Skin(Design(), painted, middle) != unpainted
    }
  }
}
