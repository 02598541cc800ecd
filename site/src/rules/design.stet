// What the player builds: blocks on a board, the knobs' settings, and the wires.
import json { Json }
import ./nodes { BlockKind, Input, Node, Percent, Pigment, Sense }
import ./wiring { NodeId, Socket, Wiring, leads_to, most_inputs, node_count }

part design_sameness

// The senses have the first ids, then the pigments, and blocks may take the rest.
const first_pigment = 7
const first_block = 10
pub const most_blocks = node_count - first_block

// A block's top left corner on the board, in pixels.
pub data Position { x: u16, y: u16 }

// `number` tells blocks of one kind apart, and doesn't change as others come and go.
pub data Block { kind: BlockKind, number: Int, position: Position }

pub type Refusal = would_loop | missing_end

pub type Design {
  pub readonly blocks: Map<NodeId, Block>,
  pub readonly wiring: Wiring,
  knobs: Map<Socket, Percent>,
}
  claim every id, _ in @blocks { id >= first_block }
  // No wire hangs from a block that has gone.
  claim every to, from in @wiring.wires { exists(@blocks, from) and exists(@blocks, to.node) }

pub Design is Json

fn exists(blocks: Map<NodeId, Block>, id: NodeId) -> Bool { id < first_block or blocks.has(id) }

pub fn sense_id(sense: Sense) -> NodeId { Int(sense) }
pub fn pigment_id(pigment: Pigment) -> NodeId { first_pigment + Int(pigment) }
pub fn pigment_socket(pigment: Pigment) -> Socket { Socket { node: pigment_id(pigment), input: 0 } }

pub fn Design.new() -> Design { Design { blocks: Map(), wiring: Wiring(), knobs: Map() } }

pub fn Design.node(self, id: NodeId) -> Node? {
  if id < first_pigment { return Node.sense(Sense.all[id]) }
  if id < first_block { return Node.pigment(Pigment.all[id - first_pigment]) }
  Node.block((try @blocks.get(id)).kind)
}

pub fn Design.input(self, socket: Socket) -> Input? {
  (try @node(socket.node)).inputs().get(socket.input)
}

pub fn Design.title(self, id: NodeId) -> Text {
  node = @node(id) else return ""
  number = @blocks.get(id)?.number else 1
  if number == 1 { node.title() } else { "{node.title()} {number}" }
}

pub fn Design.source(self, socket: Socket) -> NodeId? { @wiring.wires.get(socket) }

pub fn Design.knob(self, socket: Socket) -> Percent {
  @knobs.get(socket) else @input(socket)?.usual else 0
}

pub fn Design.set_knob(edit self, socket: Socket, setting: Percent) {
  if @input(socket) is not none and setting != @knob(socket) { @knobs[socket] = setting }
}

pub fn Design.is_full(self) -> Bool { @blocks.size >= most_blocks }

// Returns none if the board is full.
pub fn Design.add(edit self, kind: BlockKind, position: Position) -> NodeId? {
  for id in first_block..node_count {
    if @blocks.has(id) { continue }
    @blocks[id] = Block { kind, number: @unused_number(kind), position }
    return id
  }

  none
}

fn Design.unused_number(self, kind: BlockKind) -> Int {
  var number = 1
  while @blocks.any((_, block) => block.kind == kind and block.number == number) { number += 1 }
  number
}

pub fn Design.move(edit self, id: NodeId, position: Position) {
  if edit @blocks.get(id) is some(block) { block.position = position }
}

// Removes a block with its wires and knobs, so that the next block to get its id starts clean.
pub fn Design.remove(edit self, id: NodeId) {
  claim every other: NodeId {
    @blocks.get(other) == if other == id { none } else { (old @blocks).get(other) }
  }

  claim every socket: Socket {
    if socket.node != id { @knobs.get(socket) == (old @knobs).get(socket) }
  }

  claim every socket: Socket {
    from = (old self).source(socket)
    if socket.node != id and from != id { @source(socket) == from }
  }

  if not @blocks.has(id) { return }
  @wiring.isolate(id)
  @knobs.retain((socket, _) => socket.node != id)
  _ = @blocks.swap_remove(id)
}

fn Design.has_ends(self, from: NodeId, to: Socket) -> Bool {
  // Every sense and block has an output, and every pigment has one input.
  spec is_output = from < 7 or @blocks.has(from)
  spec is_input = if @blocks.get(to.node) is some(block) {
    to.input < Node.block(block.kind).inputs().size
  } else {
    7 <= to.node < 10 and to.input == 0
  }

  claim result == (is_output and is_input)

  @node(from) is some(source) and source.has_output() and @input(to) is not none
}

// Runs a wire into a socket, in place of any that was there.
pub fn Design.connect(edit self, from: NodeId, to: Socket) {
  claim succeeds == (old @has_ends(from, to) and not leads_to(old @wiring.wires, to.node, from))
  claim if fails { identical(self, old self) } else { @source(to) == from }
  claim identical(self, Design { ..old self, wiring: @wiring })
  claim every other: Socket { other == to or @source(other) == (old self).source(other) }

  if not @has_ends(from, to) { fail Refusal.missing_end }
  @wiring.connect(from, to) catch _ { fail Refusal.would_loop }
}

// Puts down a wire that the player is holding. `moved_from` is the socket that it was pulled out
// of, if it isn't new.
pub fn Design.lay_wire(edit self, from: NodeId, to: Socket, moved_from: Socket?) {
  spec is_there = (old self).source(to) == from
  spec is_sound = old @has_ends(from, to) and not leads_to(old @wiring.wires, to.node, from)
  claim succeeds == (is_there or is_sound)

  // A wire that's refused stays in its old socket, and so does the one that it would have replaced.
  claim if fails { identical(self, old self) } else { @source(to) == from }
  claim identical(self, Design { ..old self, wiring: @wiring })
  claim every other: Socket {
    if succeeds and other != to {
      @source(other) == if other == moved_from { none } else { (old self).source(other) }
    }
  }

  // A wire that's put back where it was leaves nothing to undo.
  claim if is_there and (moved_from else to) == to { identical(self, old self) }

  if @source(to) != from { @connect(from, to) }
  if moved_from is some(socket) and socket != to { @disconnect(socket) }
}

// Whether `after` differs from `before` by just the two wires that a slip asks for.
spec fn is_slipped(before: Wiring, after: Wiring, block: NodeId, into: Socket) -> Bool {
  first = Socket { node: block, input: 0 }
  after.wires.get(into) == block
    and after.wires.get(first) == before.wires.get(into)
    and every other: Socket {
      other == into or other == first or after.wires.get(other) == before.wires.get(other)
    }
}

// Puts a block into the wire that ends at `into`, so that the wire's source feeds the block's first
// input, and the block feeds `into`.
pub fn Design.slip(edit self, block: NodeId, into: Socket) {
  claim if fails {
    identical(self, old self)
  } else {
    is_slipped(old @wiring, @wiring, block, into)
  }

  claim identical(self, Design { ..old self, wiring: @wiring })

  // No Wiring has a loop, so this says that a slip is only refused if its result would have one.
  spec is_on_board =
    (old @blocks).has(block) and (old self).source(into) is some(from) and old @has_ends(from, into)
  claim every wanted: Wiring {
    if is_on_board and is_slipped(old @wiring, wanted, block, into) { succeeds }
  }

  feeder = @source(into) else fail Refusal.missing_end
  first = Socket { node: block, input: 0 }

  // The first input goes first, since the wire that it loses could make the other look like a loop.
  var slipped = copy self
  prove every wanted: Wiring {
    if is_slipped(@wiring, wanted, block, into) { not leads_to(@wiring.wires, block, feeder) }
  } by {
    wiring.wanted_wire_closes_no_loop(@wiring, wanted, feeder, first)
  }

  slipped.connect(feeder, first)
  prove every wanted: Wiring {
    if is_slipped(@wiring, wanted, block, into) {
      not leads_to(slipped.wiring.wires, into.node, block)
    }
  } by {
    wiring.wanted_wire_closes_no_loop(slipped.wiring, wanted, block, into)
  }

  slipped.connect(block, into)
  self = slipped
}

pub fn Design.disconnect(edit self, socket: Socket) { @wiring.disconnect(socket) }
