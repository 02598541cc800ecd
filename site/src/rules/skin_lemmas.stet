// The lemma that skin's claim about the order of the blocks rests on.
part of skin

// By induction along `a`'s order: if a node's inputs agree with its twin's, so does its signal.
proof fn twins_agree(
  a: Design,
  b: Design,
  twins: [NodeId],
  report: Report,
  first: Skin,
  second: Skin,
  count: Int,
) {
  require is_same_circuit(a, b, twins) and 0 <= count <= a.wiring.order.size
  require is_settled(first, a, report) and is_settled(second, b, report)

  claim every id in a.wiring.order[..count] {
    identical(first.signals[id], second.signals[twins[id]])
  }

  if count > 0 {
    twins_agree(a, b, twins, report, first, second, count - 1)
    id = a.wiring.order[count - 1]
    prove every input in 0..most_inputs {
      identical(
        arriving(first.signals, a, Socket { node: id, input }),
        arriving(second.signals, b, Socket { node: twins[id], input }),
      )
    } by {
      wiring.source_comes_first(a.wiring, count - 1, Socket { node: id, input })
    }
  }
}
