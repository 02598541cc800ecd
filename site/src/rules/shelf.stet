// The player's own designs that were replaced whole, as by Show me, Clear or Load best.
import json { Json }
import ./design { Design }

// The one that was put here last is at the end. `loaded` is the index of the one that Load best has
// since put on the board, which doesn't make it any newer.
pub type Shelf { designs: List<Design>, loaded: Int? = none }

pub Shelf is Json

pub fn Shelf.new() -> Shelf { Shelf { designs: [] } }

pub fn Shelf.has(self, design: Design) -> Bool { @designs.has(design) }

pub fn Shelf.put(edit self, design: Design) {
  claim @designs.last() == design
  claim every kept in old @designs { @designs.has(kept) }

  @designs.retain(kept => kept != design)
  @designs.push(design)
  @loaded = none
}

// Has Bring back start from the newest design, wherever on the shelf `best` is.
pub fn Shelf.mark_loaded(edit self, best: Design) {
  claim @designs == old @designs
  claim @next_to_bring_back(best)
    == @designs.last_where(kept => not kept.looks_and_works_like(best))

  @loaded = @designs.find(best)
}

// Adds the designs that only `other` has, as the oldest.
pub fn Shelf.take_in(edit self, other: Shelf) {
  claim every kept in old @designs { @designs.has(kept) }
  claim every kept in other.designs { @designs.has(kept) }

  // The two are mostly in the same order, so striking designs off keeps each search short.
  var missing = copy other.designs
  for ours in @designs {
    invariant every kept in other.designs { missing.has(kept) or @designs.has(kept) }

    if missing.find(ours) is some(at) { missing.remove(at) }
  }

  @loaded = @loaded.map(at => at + missing.size)
  @designs = missing + @designs
}

// What Bring back puts in place of `current`. Asking again of each answer goes round them all.
pub fn Shelf.next_to_bring_back(self, current: Design) -> Design? {
  @next_in_round(current) else @start_of_round(current)
}

// Returns none if that very design isn't on the shelf, or is the last of the round.
fn Shelf.next_in_round(self, current: Design) -> Design? {
  at = try @designs.find(current)
  round = @round()
  turn = try round.find(at)
  @designs[try round.get(turn + 1)]
}

// The designs' indexes from the newest to the oldest, except that the one that was loaded is last.
fn Shelf.round(self) -> List<Int> {
  newest_first = List.filled_by(@designs.size, index => index).reversed()
  newest_first.filter(index => index != @loaded) + newest_first.filter(index => index == @loaded)
}

// It skips any that would leave the board as it is, so that the press does something.
fn Shelf.start_of_round(self, current: Design) -> Design? {
  @designs.last_where(kept => not kept.looks_and_works_like(current))
}
