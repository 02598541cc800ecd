// The points on a node at which wires begin and end. The page tells the player that they're dots.
import ./design { Design }
import ./wiring { NodeId, Socket }

pub type Plug = output(NodeId) | input(Socket)

pub fn Plug.node(self) -> NodeId {
  match self {
    :output(id) => id
    :input(socket) => socket.node
  }
}

pub fn plugs_of(design: Design, id: NodeId) -> List<Plug> {
  claim every plug in result { plug.node() == id }

  node = design.node(id) else return []
  var plugs = List.filled_by(node.inputs().size, input => Plug.input(Socket { node: id, input }))
  if node.has_output() { plugs.push(:output(id)) }
  plugs
}

// The wire that would join two plugs, if one is an output and the other an input.
pub fn wire_between(a: Plug, b: Plug) -> (NodeId, Socket)? {
  match (a, b) {
    (:output(from), :input(to)) | (:input(to), :output(from)) => (from, to)
    else => none
  }
}
