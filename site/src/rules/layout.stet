// Where things are on the wiring board, in pixels. The views size their elements from these.
import ./design { Design, Position }
import ./nodes { Node }
import ./wiring { NodeId, Socket, node_count }

pub const board_width = 1232
pub const board_height = 396

pub const header_height = 26
pub const input_height = 28

const block_width = 172
const tallest_block = 116
const slot_columns = 4

pub data Spot { x: Int, y: Int }
pub data Area { x: Int, y: Int, width: Int, height: Int }

pub fn area_of(design: Design, id: NodeId) -> Area? {
  node = try design.node(id)
  match node {
    :sense(sense) => Area { x: 12, y: 10 + 54 * Int(sense), width: 144, height: 48 }
    :pigment(pigment) => Area {
      x: 1048,
      y: 24 + 128 * Int(pigment),
      width: block_width,
      height: height_of(node),
    }
    :block(_) => {
      position = (try design.blocks.get(id)).position
      Area { x: position.x, y: position.y, width: block_width, height: height_of(node) }
    }
  }
}

// A node with one input still needs room for its preview.
fn height_of(node: Node) -> Int {
  header_height + input_height * max(node.inputs().size, 2) + 6
}

fn output_spot(design: Design, id: NodeId) -> Spot? {
  area = try area_of(design, id)
  Spot { x: area.x + area.width, y: area.y + area.height / 2 }
}

fn socket_spot(design: Design, socket: Socket) -> Spot? {
  area = try area_of(design, socket.node)
  Spot { x: area.x, y: area.y + header_height + input_height * socket.input + input_height / 2 }
}

// The board has room for twelve blocks in a grid of four columns and three rows.
pub fn slot(column: Int, row: Int) -> Position { position_near(218 + 206 * column, 12 + 128 * row) }

// The nearest position that keeps a block between the senses and the pigments.
pub fn position_near(x: Int, y: Int) -> Position {
  Position { x: u16(x.clamp(184, 848)), y: u16(y.clamp(4, board_height - tallest_block - 4)) }
}

// The first of the slots that the blocks cover least.
pub fn free_slot(design: Design) -> Position {
  slots = List.filled_by(12, i => slot((i / 3 + 1) % slot_columns, (i + 1) % 3))
  covered = slots.min_by(at => design.blocks.values().sum(block => overlap(at, block.position)))
  covered else panic("the board has slots")
}

fn overlap(a: Position, b: Position) -> Int {
  max(block_width - (Int(a.x) - b.x).abs(), 0) * max(tallest_block - (Int(a.y) - b.y).abs(), 0)
}

// A wire that's let go on bare board within this many pixels of a plug jumps to it.
const snap_distance = 26

fn Spot.is_near(self, other: Spot) -> Bool {
  @square_distance(other) <= snap_distance * snap_distance
}

fn Spot.square_distance(self, other: Spot) -> Int { (@x - other.x).pow(2) + (@y - other.y).pow(2) }

// Either end of a wire.
pub type Plug = output(NodeId) | input(Socket)

fn Plug.node(self) -> NodeId {
  match self {
    :output(id) => id
    :input(socket) => socket.node
  }
}

pub fn plugs_of(design: Design, id: NodeId) -> List<Plug> {
  node = design.node(id) else return []
  var plugs = List.filled_by(node.inputs().size, input => Plug.input(Socket { node: id, input }))
  if node.has_output() { plugs.push(:output(id)) }
  plugs
}

pub fn spot_of(design: Design, plug: Plug) -> Spot? {
  match plug {
    :output(id) => output_spot(design, id)
    :input(socket) => socket_spot(design, socket)
  }
}

// The wire that would join two plugs, if one is an output and the other an input.
pub fn wire_between(a: Plug, b: Plug) -> (NodeId, Socket)? {
  match (a, b) {
    (:output(from), :input(to)) | (:input(to), :output(from)) => (from, to)
    else => none
  }
}

// The top dot and the top card at a point of the board. Cards are drawn in the order of their ids,
// and every dot is drawn over them all.
pub data Sight { dot: Plug? = none, card: NodeId? = none }

// The plug that a wire from `anchor` would go into if it were let go here.
pub fn landing(design: Design, anchor: Plug, at: Spot, seen: Sight) -> Plug? {
  claim if seen.dot is some(dot) and wire_between(anchor, dot) is not none { result == dot }

  // On a dot or a card, a wire goes to that very dot or card, or to nothing.
  claim if result is some(plug) and seen != Sight {} {
    seen.dot == plug or seen.card == plug.node()
  }

  if seen.dot is some(dot) {
    if wire_between(anchor, dot) is not none { return dot }

    // Where a dot sticks out of its own card, it hides the board and any lower card.
    if dot.node() > try seen.card { return none }
  }

  var candidates = List<(Plug, Int)>()
  for id in 0..node_count {
    for plug in plugs_of(design, id) {
      spot = spot_of(design, plug) else continue
      is_in_reach = if seen.card is some(card) { plug.node() == card } else { spot.is_near(at) }
      if is_in_reach and wire_between(anchor, plug) is not none {
        candidates.push((plug, spot.square_distance(at)))
      }
    }
  }

  (try candidates.min_by(((_, distance)) => distance)).0
}
