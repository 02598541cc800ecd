// Where things are on the wiring board, in pixels. The views size their elements from these.
import ./design { Design, Position }
import ./nodes { Node }
import ./plugs { Plug }
import ./wiring { NodeId, Socket }

pub const board_width = 1232
pub const board_height = 396

pub const header_height = 26
pub const input_height = 28

const block_width = 172
const tallest_block = 116
const slot_columns = 4

pub data Spot { x: Int, y: Int }
pub data Area { x: Int, y: Int, width: Int, height: Int }

pub fn area_of(design: Design, id: NodeId) -> Area? {
  node = try design.node(id)
  match node {
    :sense(sense) => Area { x: 12, y: 10 + 54 * Int(sense), width: 144, height: 48 }
    :pigment(pigment) => Area {
      x: 1048,
      y: 24 + 128 * Int(pigment),
      width: block_width,
      height: height_of(node),
    }
    :block(_) => {
      position = (try design.blocks.get(id)).position
      Area { x: position.x, y: position.y, width: block_width, height: height_of(node) }
    }
  }
}

// A node with one input still needs room for its preview.
fn height_of(node: Node) -> Int {
  header_height + input_height * max(node.inputs().size, 2) + 6
}

pub fn spot_of(design: Design, plug: Plug) -> Spot? {
  match plug {
    :output(id) => output_spot(design, id)
    :input(socket) => socket_spot(design, socket)
  }
}

fn output_spot(design: Design, id: NodeId) -> Spot? {
  area = try area_of(design, id)
  Spot { x: area.x + area.width, y: area.y + area.height / 2 }
}

fn socket_spot(design: Design, socket: Socket) -> Spot? {
  area = try area_of(design, socket.node)
  Spot { x: area.x, y: area.y + header_height + input_height * socket.input + input_height / 2 }
}

// The board has room for twelve blocks in a grid of four columns and three rows.
pub fn slot(column: Int, row: Int) -> Position { position_near(218 + 206 * column, 12 + 128 * row) }

// The nearest position that keeps a block between the senses and the pigments.
pub fn position_near(x: Int, y: Int) -> Position {
  Position { x: u16(x.clamp(184, 848)), y: u16(y.clamp(4, board_height - tallest_block - 4)) }
}

// The first of the slots that the blocks cover least.
pub fn free_slot(design: Design) -> Position {
  slots = List.filled_by(12, i => slot((i / 3 + 1) % slot_columns, (i + 1) % 3))
  covered = slots.min_by(at => design.blocks.values().sum(block => overlap(at, block.position)))
  covered else panic("the board has slots")
}

fn overlap(a: Position, b: Position) -> Int {
  max(block_width - (Int(a.x) - b.x).abs(), 0) * max(tallest_block - (Int(a.y) - b.y).abs(), 0)
}
