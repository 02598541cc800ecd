// The three meanings of "the same design", from the strictest to the loosest.
//
// - `==` asks whether they're the same value. It can tell apart two boards that a player can't, by
//   the order in which their wires were laid, or a knob that was turned and turned back. It says
//   whether there's anything to save, and where on the shelf a design is.
// - `looks_and_works_like` overlooks those two, and nothing else. It says whether an edit is a step
//   to undo, and whether Load best or Bring back has anything new to show.
// - `works_like` also overlooks where the blocks are, their ids and any covered knobs. It says
//   whether a dive, a replay or a trial still holds, and whether a design is a worked example.
part of design

// Whether two designs have the same blocks in the same positions, with the same wires, and the same
// settings on all their knobs, even those that a wire has covered.
pub fn Design.looks_and_works_like(self, other: Design) -> Bool {
  @blocks == other.blocks
    and @wiring.wires == other.wiring.wires
    and @knobs.all((socket, setting) => other.knob(socket) == setting)
    and other.knobs.all((socket, setting) => @knob(socket) == setting)
}

// Whether two designs have blocks of the same names, with the same wires and the same knobs on
// show. Where the blocks are makes no difference, and nor does a knob that a wire has covered.
pub fn Design.works_like(self, other: Design) -> Bool {
  twins = @twins_in(other)
  @blocks.size == other.blocks.size and every id in 0..node_count {
    @name_of(id) == other.name_of(twins[id])
      and every input in 0..most_inputs { @is_fed_like(other, twins, Socket { node: id, input }) }
  }
}

fn Design.name_of(self, id: NodeId) -> (Node?, Int?) { (@node(id), @blocks.get(id)?.number) }

// For each node, the one in `other` that has its name, or its own id if there's none. Their ids
// depend on the order in which the blocks were added.
pub fn Design.twins_in(self, other: Design) -> List<NodeId> {
  ids = List.filled_by(node_count, id => NodeId(id))
  ids.map(id => ids.first_where(twin => other.name_of(twin) == @name_of(id)) else id)
}

fn Design.is_fed_like(self, other: Design, twins: [NodeId], socket: Socket) -> Bool {
  twin = Socket { ..socket, node: twins[socket.node] }
  match @source(socket) {
    some(from) => other.source(twin) == twins[from]
    none => other.source(twin) is none and @knob(socket) == other.knob(twin)
  }
}
