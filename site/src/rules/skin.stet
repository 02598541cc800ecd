// Runs a design. It's given the sensors' report, and never the ground.
import ./body { Place, cell_count }
import ./design { Design, pigment_id }
import ./filters { Signal, even_signal, signal_by }
import ./nodes { Pigment, Sense }
import ./picture { Picture }
import ./sensors { Report, Sensor, differ_only_beneath, patches_match }
import ./tint { Tint }
import ./wiring { NodeId, Socket, most_inputs, node_count }

part skin_lemmas

// The signal at each node, by its id. It's empty where there's no block.
pub type Skin { pub readonly signals: List<Signal> }
  claim @signals.size == node_count

// The skin that an octopus shows at a place. Other modules have no other way to make one.
pub fn Skin.new(design: Design, ground: Picture, place: Place) -> Skin {
  claim if sensors.sense(ground, place) returns report { is_settled(result, design, report) }

  respond(design, sensors.sense(ground, place))
}

// No other ground counts, and nor does where the octopus is.
pub proof fn only_patches_show(design: Design, a: Picture, in_a: Place, b: Picture, in_b: Place) {
  require patches_match(a, in_a, b, in_b)

  claim if Skin(design, a, in_a) returns first {
    if Skin(design, b, in_b) returns second { identical(first, second) }
  }

  sensors.only_patches_are_sensed(a, in_a, b, in_b)
}

pub proof fn hidden_ground_never_shows(design: Design, a: Picture, b: Picture, place: Place) {
  require differ_only_beneath(a, b, place)

  claim if Skin(design, a, place) returns first {
    if Skin(design, b, place) returns second { identical(first, second) }
  }

  sensors.hidden_ground_is_not_sensed(a, b, place)
}

// Every node's signal follows from the final signals at its inputs, so none was worked out too
// soon.
spec fn is_settled(skin: Skin, design: Design, report: Report) -> Bool {
  every id in 0..node_count { follows(skin.signals[id], skin.signals, design, report, id) }
}

// Whether `signal` is what the node makes of the other nodes' `signals`.
spec fn follows(
  signal: [F64],
  signals: [Signal],
  design: Design,
  report: Report,
  id: NodeId,
) -> Bool {
  opaque

  a = arriving(signals, design, Socket { node: id, input: 0 })
  b = arriving(signals, design, Socket { node: id, input: 1 })
  c = arriving(signals, design, Socket { node: id, input: 2 })
  match design.node(id) {
    none => signal.is_empty()
    some(:sense(sense)) => identical(signal, reading(report, sense)[..])
    some(:pigment(_)) => identical(signal, a)
    some(:block(kind)) => identical(signal, filters.apply(kind, a, b, c)[..])
  }
}

spec fn arriving(signals: [Signal], design: Design, socket: Socket) -> [F64] {
  if design.source(socket) is some(from) { signals[from] } else { knob_signal(design, socket) }
}

// Whether each node of `a` has a twin in `b`, of the same kind and with the same knobs and wires.
// Their ids may differ, since those depend on the order in which the blocks were added.
pub spec fn is_same_circuit(a: Design, b: Design, twins: [NodeId]) -> Bool {
  twins.size == node_count
    and every id in 0..node_count { a.node(id) == b.node(twins[id]) }
    and every socket: Socket { is_same_input(a, b, twins, socket) }
}

spec fn is_same_input(a: Design, b: Design, twins: [NodeId], socket: Socket) -> Bool {
  opaque

  twin = Socket { ..socket, node: twins[socket.node] }
  match a.source(socket) {
    some(from) => b.source(twin) == twins[from]
    none => b.source(twin) is none and a.knob(socket) == b.knob(twin)
  }
}

// It makes no difference in what order the blocks were added and wired, or where they were put.
pub proof fn order_never_shows(
  a: Design,
  b: Design,
  twins: [NodeId],
  ground: Picture,
  place: Place,
) {
  require is_same_circuit(a, b, twins)

  claim if Skin(a, ground, place) returns first {
    if Skin(b, ground, place) returns second {
      every id in 0..node_count { identical(first.signals[id], second.signals[twins[id]]) }
    }
  }

  if sensors.sense(ground, place) returns report {
    if Skin(a, ground, place) returns first {
      if Skin(b, ground, place) returns second {
        twins_agree(a, b, twins, report, first, second, a.wiring.order.size)
      }
    }
  }
}

// So a dive or a trial holds for any design that works like the one that it began with.
pub proof fn like_designs_look_alike(a: Design, b: Design, ground: Picture, place: Place) {
  require a.works_like(b)

  claim if Skin(a, ground, place) returns first {
    if Skin(b, ground, place) returns second {
      every pigment: Pigment { identical(first.layer(pigment), second.layer(pigment)) }
    }
  }

  order_never_shows(a, b, a.twins_in(b), ground, place)
}

fn respond(design: Design, report: Report) -> Skin {
  claim is_settled(result, design, report)

  var skin = Skin { signals: List.filled(node_count, List<F64>()) }
  for at, id in design.wiring.order {
    invariant every done in design.wiring.order[..at] {
      follows(skin.signals[done], skin.signals, design, report, done)
    }

    skin.signals[id] = skin.output(design, report, id)
  }

  skin
}

fn Skin.output(self, design: Design, report: Report, id: NodeId) -> Signal {
  claim follows(result, @signals, design, report, id)

  node = design.node(id) else return []
  sockets = List.filled_by(most_inputs, input => Socket { node: id, input })
  knobs = sockets.map(socket => knob_signal(design, socket))
  a = @input(design.source(sockets[0]), knobs[0])
  b = @input(design.source(sockets[1]), knobs[1])
  c = @input(design.source(sockets[2]), knobs[2])
  match node {
    :sense(sense) => reading(report, sense)
    :pigment(_) => copy a
    :block(kind) => filters.apply(kind, a, b, c)
  }
}

fn Skin.input(self, source: NodeId?, knob: [F64]) -> [F64] {
  if source is some(id) { @signals[id] } else { knob }
}

// This is empty if the knob isn't in use.
fn knob_signal(design: Design, socket: Socket) -> Signal {
  if design.input(socket) is none or design.source(socket) is not none { return [] }
  even_signal(F64(design.knob(socket)) / 100.0)
}

fn reading(report: Report, sense: Sense) -> Signal {
  match sense {
    :yellowness => by_nearest_sensor(report.tints.map(tint => tint.yellow))
    :redness => by_nearest_sensor(report.tints.map(tint => tint.red))
    :darkness => by_nearest_sensor(report.tints.map(tint => tint.brown))
    :contrast => even_signal(report.contrast)
    :grain => even_signal(report.grain)
    :slant => even_signal(report.slant)
    :streaks => even_signal(report.streaks)
  }
}

// Each sensor serves the wedge of skin that points at it.
fn by_nearest_sensor(levels: [F64]) -> Signal {
  signal_by((_, x, y) => levels[Int(sensor_for(x, y))])
}

fn sensor_for(x: F64, y: F64) -> Sensor {
  if y.abs() * 2.0 < x.abs() {
    return if x < 0.0 { :left } else { :right }
  }

  if y < 0.0 {
    return if x < 0.0 { :upper_left } else { :upper_right }
  }

  if x < 0.0 { :lower_left } else { :lower_right }
}

fn Skin.layer(self, pigment: Pigment) -> [F64] { @signals[pigment_id(pigment)] }

// The three layers at each cell.
pub fn Skin.tints(self) -> List<Tint> {
  (yellow, red, brown) = (@layer(:yellow), @layer(:red), @layer(:brown))
  List.filled_by(cell_count, cell => Tint {
    yellow: yellow[cell],
    red: red[cell],
    brown: brown[cell],
  })
}
