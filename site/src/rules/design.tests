import ./lessons
import ./seabed { Habitat }
import ./wiring { Wires }

const corner = Position { x: 0, y: 0 }

fn added(edit design: Design, kind: BlockKind) -> NodeId {
  design.add(kind, corner) else panic("the board has room")
}

test "each sense and pigment is found by its id" (sense: Sense, pigment: Pigment) {
  expect Design().node(sense_id(sense)) == Node.sense(sense)
  expect Design().node(pigment_id(pigment)) == Node.pigment(pigment)
}

test "a refused wire doesn't knock out the one that it would have replaced" {
  var design = Design()
  blur = added(edit design, :blur)
  invert = added(edit design, :invert)
  design.connect(sense_id(:darkness), Socket { node: blur, input: 0 })
  design.connect(blur, Socket { node: invert, input: 0 })
  before = copy design
  expect design.connect(invert, Socket { node: blur, input: 0 }) fails Refusal.would_loop
  expect design == before
}

test "a moved wire leaves its old socket only if the new one takes it" {
  var design = Design()
  blur = added(edit design, :blur)
  invert = added(edit design, :invert)
  (blur_in, red, brown) =
    (Socket { node: blur, input: 0 }, pigment_socket(:red), pigment_socket(:brown))
  design.connect(sense_id(:darkness), blur_in)
  design.connect(blur, Socket { node: invert, input: 0 })
  design.connect(invert, red)
  before = copy design
  expect design.lay_wire(invert, blur_in, red) fails Refusal.would_loop
  expect design.lay_wire(
    invert,
    Socket { node: invert + 1, input: 0 },
    red,
  ) fails Refusal.missing_end
  design.lay_wire(invert, red, red)
  expect design == before
  design.lay_wire(invert, brown, red)
  expect design.source(brown) == invert and design.source(red) is none
}

test "a wire needs an output at one end and an input at the other" {
  var design = Design()
  invert = added(edit design, :invert)
  grain = sense_id(:grain)
  expect design.connect(pigment_id(:red), pigment_socket(:brown)) fails Refusal.missing_end
  expect design.connect(invert + 1, pigment_socket(:brown)) fails Refusal.missing_end
  expect design.connect(invert, Socket { node: grain, input: 0 }) fails Refusal.missing_end
  expect design.connect(grain, Socket { node: invert, input: 1 }) fails Refusal.missing_end
}

test "a new block inherits nothing from the one whose id it takes" {
  var design = Design()
  blur = added(edit design, :blur)
  design.connect(sense_id(:darkness), Socket { node: blur, input: 0 })
  design.connect(blur, pigment_socket(:brown))
  design.set_knob(Socket { node: blur, input: 1 }, 7)
  design.remove(blur)
  expect added(edit design, :mix) == blur
  expect design.wiring.wires.size == 0 and design.knob(Socket { node: blur, input: 1 }) == 100
}

test "the board holds twelve blocks, each with a name of its own" {
  var design = Design()
  for _ in 0..12 { _ = added(edit design, :blur) }
  expect design.is_full() and design.add(:blur, corner) is none
  expect [10, 11, 21].map(id => design.title(id)) == ["Blur", "Blur 2", "Blur 12"]
  design.remove(10)
  expect design.title(11) == "Blur 2"
}

// Darkness goes through a Blur and then an Invert, which are added in this order, to Brown.
fn chain(kinds: [BlockKind]) -> Design {
  var design = Design()
  ids = kinds.map(kind => added(edit design, kind))
  (blur, invert) = if kinds[0] == :blur { (ids[0], ids[1]) } else { (ids[1], ids[0]) }
  design.connect(sense_id(:darkness), Socket { node: blur, input: 0 })
  design.connect(blur, Socket { node: invert, input: 0 })
  design.connect(invert, pigment_socket(:brown))
  design
}

test "a block of any kind is slipped in by its first input, whose knob is kept" {
  var design = Design()
  block = added(edit design, BlockKind.all[each(0..BlockKind.all.size)])
  (first, red) = (Socket { node: block, input: 0 }, pigment_socket(:red))
  design.set_knob(first, 20)
  design.connect(sense_id(:redness), red)
  design.slip(block, red)
  expect design.source(red) == block and design.source(first) == sense_id(:redness)
  expect design.knob(first) == 20 and design.wiring.wires.size == 2
}

test "a block can be slipped in ahead of the one that feeds it" {
  var design = chain([:blur, :invert])
  (blur_in, invert_in) = (Socket { node: 10, input: 0 }, Socket { node: 11, input: 0 })
  expect design.connect(11, blur_in) fails Refusal.would_loop
  design.slip(11, blur_in)
  expect design.source(invert_in) == sense_id(:darkness) and design.source(blur_in) == 11
  expect design.source(pigment_socket(:brown)) == 11
}

test "a slip needs a block, and a wire to put it into" {
  var design = chain([:blur, :invert])
  expect design.slip(10, pigment_socket(:red)) fails Refusal.missing_end
  expect design.slip(sense_id(:grain), pigment_socket(:brown)) fails Refusal.missing_end
  expect design.slip(12, pigment_socket(:brown)) fails Refusal.missing_end
  expect design == chain([:blur, :invert])
}

// A slow model. It drops the wires whose sources nothing feeds, until only loops can be left.
fn has_loop(wires: Wires) -> Bool {
  var left = copy wires
  for _ in 0..node_count {
    fed = left.keys().map(socket => socket.node)
    left.retain((_, from) => fed.has(from))
  }

  left.size > 0
}

test "every slip in every example changes its two wires, or nothing if they would make a loop" {
  example = lessons.worked_example(Habitat.all[each(0..Habitat.all.size)])
  for block in example.blocks.keys() {
    for into, feeder in example.wiring.wires {
      var design = copy example, wanted = copy example.wiring.wires
      wanted[Socket { node: block, input: 0 }] = feeder
      wanted[into] = block
      if has_loop(wanted) {
        expect design.slip(block, into) fails Refusal.would_loop
        expect design == example
      } else {
        design.slip(block, into)
        expect design.wiring.wires == wanted
        expect design.blocks == example.blocks and design.knobs == example.knobs
      }
    }
  }
}
