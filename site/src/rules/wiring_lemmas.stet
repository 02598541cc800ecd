// The lemmas about paths that wiring's claims rest on.
part of wiring

proof fn chain_leads(wires: Wires, chain: Chain, from: NodeId, to: NodeId) {
  require is_path(wires, chain.path, from, to)

  claim leads_to(wires, from, to)
}

proof fn leads_on(wires: Wires, from: NodeId, through: NodeId, to: NodeId) {
  require leads_to(wires, from, through) and feeds(wires, through, to)

  claim leads_to(wires, from, to)

  prove every chain: Chain {
    if is_path(wires, chain.path, from, through) { leads_to(wires, from, to) }
  } by {
    chain_leads(wires, Chain { path: chain.path + [to] }, from, to)
  }
}

spec fn turn_of(wiring: Wiring, node: NodeId) -> Int { wiring.order.find(node) else 0 }

proof fn path_runs_forward(wiring: Wiring, path: [NodeId], step: Int) {
  require 0 < step < path.size and is_path(wiring.wires, path, path[0], path[path.size - 1])

  claim turn_of(wiring, path[0]) < turn_of(wiring, path[step])

  if step > 1 { path_runs_forward(wiring, path, step - 1) }
}
