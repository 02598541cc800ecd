// The wires between the nodes of a design. It knows nothing of what the nodes do, and its one job
// is to keep the wires free of loops.
import json { Json }

part wiring_lemmas

pub const node_count = 22
pub const most_inputs = 3

pub type NodeId = Int where 0 <= it < node_count
pub type InputIndex = Int where 0 <= it < most_inputs

// One input of one node. It holds at most one wire.
pub data Socket { node: NodeId, input: InputIndex }

pub data WouldLoop {}

// Each socket that has a wire, and the node that the wire comes from.
pub type Wires = Map<Socket, NodeId>

// `order` has every node, and all wires run forward in it. So there's no loop, and a node's inputs
// are ready by the time that it's reached.
pub type Wiring { pub readonly wires: Wires, pub readonly order: List<NodeId> }
  claim every node in 0..node_count { @order.has(node) }
  // allow(slow-guard): There are 22 nodes, so a repeat turns up by the 23rd item.
  claim every later in 0..@order.size {
    every earlier in 0..later { @order[earlier] != @order[later] }
  }
  claim runs_forward(@wires, @order)

// A saved wiring is tested against those claims as it's read, so a loop can't come in that way.
pub Wiring is Json

pub fn Wiring.new() -> Wiring {
  claim result.wires.size == 0

  Wiring { wires: Map(), order: List.filled_by(node_count, node => NodeId(node)) }
}

// Whether a wire runs straight from one node to the other.
fn feeds(wires: Wires, from: NodeId, to: NodeId) -> Bool {
  claim result == any input in 0..most_inputs { wires.get(Socket { node: to, input }) == from }

  for input in 0..most_inputs {
    if wires.get(Socket { node: to, input }) == from { return true }
  }

  false
}

fn runs_forward(wires: Wires, order: [NodeId]) -> Bool {
  every later in 0..order.size {
    every earlier in 0..=later { not feeds(wires, order[later], order[earlier]) }
  }
}

spec fn never_feeds(wires: Wires, sources: [NodeId], targets: [NodeId]) -> Bool {
  every from in sources {
    every to in targets { not feeds(wires, from, to) }
  }
}

spec fn is_path(wires: Wires, path: [NodeId], from: NodeId, to: NodeId) -> Bool {
  path.size > 0
    and path[0] == from
    and path[path.size - 1] == to
    and every step in 1..path.size { feeds(wires, path[step - 1], path[step]) }
}

// Some nodes in a row, which may or may not be a path along the wires.
spec data Chain { path: List<NodeId> }

// Whether wires can be followed from one node to the other. Every node leads to itself.
pub spec fn leads_to(wires: Wires, from: NodeId, to: NodeId) -> Bool {
  any chain: Chain { is_path(wires, chain.path, from, to) }
}

// Runs a wire into a socket, in place of any that was there.
pub fn Wiring.connect(edit self, from: NodeId, to: Socket) {
  claim fails == leads_to(old @wires, to.node, from)
  claim if fails { identical(self, old self) } else { @wires.get(to) == from }
  claim every other: Socket { other == to or @wires.get(other) == (old @wires).get(other) }

  (others, downstream) = @split_at(to.node)
  if downstream.has(from) { fail WouldLoop {} }

  // With all that the socket leads to moved to the end, the new wire runs forward too.
  @order = others + downstream
  @wires[to] = from
}

// Parts the nodes that `start` doesn't lead to from those that it does, and keeps each in order.
fn Wiring.split_at(self, start: NodeId) -> (List<NodeId>, List<NodeId>) {
  claim every node in 0..node_count { result.0.has(node) or result.1.has(node) }
  claim runs_forward(@wires, result.0) and runs_forward(@wires, result.1)
  claim never_feeds(@wires, result.1, result.0)
  claim every node in result.0 { node != start and not result.1.has(node) }
  claim every node in result.1 { leads_to(@wires, start, node) }

  var others = List<NodeId>(), downstream = List<NodeId>()
  for at, node in @order {
    invariant every done in @order[..at] { others.has(done) or downstream.has(done) }
    invariant every next in @order[at..] { not others.has(next) and not downstream.has(next) }
    invariant runs_forward(@wires, others) and runs_forward(@wires, downstream)
    invariant never_feeds(@wires, @order[at..], others)
    invariant never_feeds(@wires, @order[at..], downstream)
    invariant never_feeds(@wires, downstream, others)
    invariant every other in others { other != start and not downstream.has(other) }
    invariant every reached in downstream { leads_to(@wires, start, reached) }

    if node == start {
      proof chain_leads(@wires, Chain { path: [node] }, start, node)
      downstream.push(node)
    } else if downstream.first_where(source => feeds(@wires, source, node)) is some(source) {
      proof leads_on(@wires, start, source, node)
      downstream.push(node)
    } else {
      others.push(node)
    }
  }

  (others, downstream)
}

pub fn Wiring.disconnect(edit self, socket: Socket) {
  claim not @wires.has(socket)
  claim every other: Socket {
    other == socket or @wires.get(other) == (old @wires).get(other)
  }

  _ = @wires.swap_remove(socket)
}

// Removes every wire into or out of a node.
pub fn Wiring.isolate(edit self, node: NodeId) {
  claim every to: Socket {
    before = (old @wires).get(to)
    @wires.get(to) == if to.node == node or before == node { none } else { before }
  }

  @wires.retain((to, from) => to.node != node and from != node)
}

// Whatever feeds a node has its turn before that node does.
pub proof fn source_comes_first(wiring: Wiring, turn: Int, socket: Socket) {
  require 0 <= turn < wiring.order.size and socket.node == wiring.order[turn]

  claim if wiring.wires.get(socket) is some(from) { wiring.order[..turn].has(from) }

  if wiring.wires.get(socket) is some(from) { prove wiring.order.has(from) }
}

// However the wires are followed, they never come back to where they began.
pub proof fn never_loops(wiring: Wiring, path: [NodeId], node: NodeId) {
  claim not (path.size > 1 and is_path(wiring.wires, path, node, node))

  if path.size > 1 and is_path(wiring.wires, path, node, node) {
    path_runs_forward(wiring, path, path.size - 1)
  }
}

// A wire that's being moved makes no difference to whether its new socket would close a loop. So it
// can stay in its old one until the new one has been accepted.
pub proof fn own_wire_closes_no_loop(
  held: Wiring,
  pulled: Wiring,
  socket: Socket,
  from: NodeId,
  to: NodeId,
) {
  require held.wires.get(socket) == from and not pulled.wires.has(socket)
  require every other: Socket {
    other == socket or pulled.wires.get(other) == held.wires.get(other)
  }

  claim leads_to(held.wires, to, from) == leads_to(pulled.wires, to, from)

  prove every chain: Chain {
    if is_path(held.wires, chain.path, to, from) { leads_to(pulled.wires, to, from) }
  } by {
    // The path can't pass through `from` on its way there, so it uses no wire out of it.
    prove every step in 0..chain.path.size - 1 { chain.path[step] != from } by {
      never_loops(held, chain.path[step..], from)
    }
  }
}

// If a wire is part of some wiring, it closes no loop in one that differs only in the wires out of
// its source and into its node.
pub proof fn wanted_wire_closes_no_loop(present: Wiring, wanted: Wiring, from: NodeId, to: Socket) {
  require wanted.wires.get(to) == from
  require every other: Socket {
    other.node == to.node
      or present.wires.get(other) == from
      or present.wires.get(other) == wanted.wires.get(other)
  }

  claim not leads_to(present.wires, to.node, from)

  prove every chain: Chain { not is_path(present.wires, chain.path, to.node, from) } by {
    if is_path(present.wires, chain.path, to.node, from) {
      // A path passes through neither of its ends, so it uses none of the wires that differ.
      prove every step in 0..chain.path.size - 1 { chain.path[step] != from } by {
        never_loops(present, chain.path[step..], from)
      }

      prove every step in 1..chain.path.size { chain.path[step] != to.node } by {
        never_loops(present, chain.path[..step + 1], to.node)
      }

      prove is_path(wanted.wires, chain.path, to.node, from)
      never_loops(wanted, chain.path + [to.node], to.node)
    }
  }
}
