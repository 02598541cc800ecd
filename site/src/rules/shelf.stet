// The player's own designs that were replaced whole, as by Show me, Clear or Load best.
import json { Json }
import ./design { Design }

// The one that was put here last is at the end.
pub type Shelf { designs: List<Design> }

pub Shelf is Json

pub fn Shelf.new() -> Shelf { Shelf { designs: [] } }

pub fn Shelf.has(self, design: Design) -> Bool { @designs.has(design) }

pub fn Shelf.put(edit self, design: Design) {
  claim @designs.last() == design
  claim every kept in old @designs { @designs.has(kept) }

  @designs.retain(kept => kept != design)
  @designs.push(design)
}

// Puts away a design that `incoming` replaces, so that it's the next to be brought back, even if
// `incoming` is on the shelf too.
pub fn Shelf.put_behind(edit self, outgoing: Design, incoming: Design) {
  claim if outgoing != incoming { @before(incoming) == outgoing }
  claim every kept in old @designs { @designs.has(kept) }

  @put(outgoing)
  if @has(incoming) { @put(incoming) }
}

// The design to bring back in place of `current`. Asking again of each answer goes round them all.
pub fn Shelf.before(self, current: Design) -> Design? {
  at = @designs.find(current) else 0
  earlier = if at == 0 { try @designs.last() } else { @designs[at - 1] }
  if earlier == current { none } else { earlier }
}
