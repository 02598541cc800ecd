// The player's own designs that were replaced whole, as by Show me, Clear or Load best.
import json { Json }
import ./design { Design }

// The one that was put here last is at the end. `loaded` is the index of the one that Load best has
// since put on the board, which doesn't make it any newer.
pub type Shelf { designs: List<Design>, loaded: Int? = none }

pub Shelf is Json

pub fn Shelf.new() -> Shelf { Shelf { designs: [] } }

pub fn Shelf.has(self, design: Design) -> Bool { @designs.has(design) }

pub fn Shelf.put(edit self, design: Design) {
  claim @designs.last() == design
  claim every kept in old @designs { @designs.has(kept) }

  @designs.retain(kept => kept != design)
  @designs.push(design)
  @loaded = none
}

// Has Bring back start from the newest design, wherever on the shelf `best` is.
pub fn Shelf.mark_loaded(edit self, best: Design) {
  claim @designs == old @designs
  claim @before(best) == @designs.last_where(kept => not kept.looks_and_works_like(best))

  @loaded = @designs.find(best)
}

// Adds the designs that only `other` has, as the oldest.
pub fn Shelf.take_in(edit self, other: Shelf) {
  claim every kept in old @designs { @designs.has(kept) }
  claim every kept in other.designs { @designs.has(kept) }

  // The two are mostly in the same order, so striking designs off keeps each search short.
  var missing = copy other.designs
  for ours in @designs {
    invariant every kept in other.designs { missing.has(kept) or @designs.has(kept) }

    if missing.find(ours) is some(at) { missing.remove(at) }
  }

  @loaded = @loaded.map(at => at + missing.size)
  @designs = missing + @designs
}

// The design to bring back in place of `current`. Asking again of each answer goes round them all,
// from the newest to the oldest, except that the one that was loaded comes last.
pub fn Shelf.before(self, current: Design) -> Design? {
  if @designs.find(current) is some(at) and at != @loaded {
    for earlier in reverse 0..at {
      if earlier != @loaded { return @designs[earlier] }
    }

    if @loaded is some(last) and @designs.get(last) is some(best) { return best }
  }

  @designs.last_where(kept => not kept.looks_and_works_like(current))
}
