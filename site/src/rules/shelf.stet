// The player's own designs that were replaced whole, as by Show me or Clear.
import json { Json }
import ./design { Design }

// The one that was put here last is at the end.
pub type Shelf { designs: List<Design> }

pub Shelf is Json

pub fn Shelf.new() -> Shelf { Shelf { designs: [] } }

pub fn Shelf.has(self, design: Design) -> Bool { @designs.has(design) }

pub fn Shelf.put(edit self, design: Design) {
  claim @designs.last() == design
  claim every kept in old @designs { @designs.has(kept) }

  @designs.retain(kept => kept != design)
  @designs.push(design)
}

// The design to bring back in place of `current`. Asking again of each answer goes round them all.
pub fn Shelf.before(self, current: Design) -> Design? {
  at = @designs.find(current) else 0
  earlier = if at == 0 { try @designs.last() } else { @designs[at - 1] }
  if earlier == current { none } else { earlier }
}
