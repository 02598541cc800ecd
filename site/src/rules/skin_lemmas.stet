// The lemmas that skin's claim about the order of the blocks rests on.
part of skin

// By induction along `a`'s order: if a node's inputs agree with its twin's, so does its signal.
proof fn twins_agree(
  a: Design,
  b: Design,
  twins: [NodeId],
  report: Report,
  first: Skin,
  second: Skin,
  count: Int,
) {
  require is_same_circuit(a, b, twins) and 0 <= count <= a.wiring.order.size
  require is_settled(first, a, report) and is_settled(second, b, report)

  claim every id in a.wiring.order[..count] {
    identical(first.signals[id], second.signals[twins[id]])
  }

  if count > 0 {
    twins_agree(a, b, twins, report, first, second, count - 1)
    id = a.wiring.order[count - 1]
    prove every input in 0..most_inputs {
      identical(
        arriving(first.signals, a, Socket { node: id, input }),
        arriving(second.signals, b, Socket { node: twins[id], input }),
      )
    } by {
      wiring.source_comes_first(a.wiring, count - 1, Socket { node: id, input })
      inputs_agree(a, b, twins, first, second, Socket { node: id, input })
    }

    outputs_agree(a, b, report, first, second, id, twins[id])
  }
}

proof fn inputs_agree(
  a: Design,
  b: Design,
  twins: [NodeId],
  first: Skin,
  second: Skin,
  socket: Socket,
) {
  require twins.size == node_count and is_same_input(a, b, twins, socket)
  require a.node(socket.node) == b.node(twins[socket.node])
  require if a.source(socket) is some(from) {
    identical(first.signals[from], second.signals[twins[from]])
  }

  claim identical(
    arriving(first.signals, a, socket),
    arriving(second.signals, b, Socket { ..socket, node: twins[socket.node] }),
  )
}

proof fn outputs_agree(
  a: Design,
  b: Design,
  report: Report,
  first: Skin,
  second: Skin,
  id: NodeId,
  twin: NodeId,
) {
  require a.node(id) == b.node(twin)
  require follows(first.signals[id], first.signals, a, report, id)
  require follows(second.signals[twin], second.signals, b, report, twin)
  require every input in 0..most_inputs {
    identical(
      arriving(first.signals, a, Socket { node: id, input }),
      arriving(second.signals, b, Socket { node: twin, input }),
    )
  }

  claim identical(first.signals[id], second.signals[twin])
}
