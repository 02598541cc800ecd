import json
import ./design { pigment_socket }
import ./nodes { Percent }

fn with_red(setting: Percent) -> Design {
  var design = Design()
  design.set_knob(pigment_socket(:red), setting)
  design
}

test "going back from any design reaches every other that was put on the shelf" (
  settings: List<Percent>,
  start: Percent,
  loaded: Percent?,
) {
  var shelf = Shelf(), current = with_red(start), reached = Set.of([start])
  for setting in settings { shelf.put(with_red(setting)) }
  if loaded is some(setting) { shelf.mark_loaded(with_red(setting)) }
  for _ in settings {
    current = shelf.next_to_bring_back(current) else break
    reached.add(current.knob(pigment_socket(:red)))
  }

  expect reached == Set.of(settings + [start])
}

test "the design that was put there last comes back first, and there's none if it's the only one" {
  var shelf = Shelf()
  expect shelf.next_to_bring_back(Design()) is none
  shelf.put(with_red(1))
  expect shelf.next_to_bring_back(with_red(1)) is none
  for setting in [2, 1] { shelf.put(with_red(setting)) }
  expect shelf.next_to_bring_back(Design()) == with_red(1)
}

test "a design that's replaced comes back next, wherever either of the two was on the shelf" {
  (outgoing, incoming) = (with_red(each(1, 2, 3, 4)), with_red(each(1, 2, 3, 5)))
  var shelf = Shelf()
  for setting in [1, 2, 3] { shelf.put(with_red(setting)) }
  shelf.put(outgoing)
  shelf.mark_loaded(incoming)
  expect outgoing == incoming or shelf.next_to_bring_back(incoming) == outgoing
}

test "a best that's loaded comes round last, and is no newer for having been loaded" {
  var shelf = Shelf()
  for setting in [1, 2, 3, 4] { shelf.put(with_red(setting)) }
  shelf.mark_loaded(with_red(3))
  expect [3, 4, 2, 1].map(it => shelf.next_to_bring_back(with_red(it)))
    == [4, 2, 1, 3].map(it => some(with_red(it)))
  expect shelf.next_to_bring_back(with_red(9)) == with_red(4)
}

test "a design that only looks like the one on the board isn't the first to come back" {
  var shelf = Shelf(), twin = with_red(2)
  for setting in [9, 0] { twin.set_knob(pigment_socket(:brown), setting) }
  for kept in [with_red(1), twin] { shelf.put(kept) }
  shelf.mark_loaded(with_red(2))
  expect twin != with_red(2) and shelf.next_to_bring_back(with_red(2)) == with_red(1)
}

test "a shelf that was saved with only its designs still opens" {
  shelf = json.decode<Shelf>("\{\"designs\":{json.encode([with_red(1), with_red(2)])}\}")
  expect shelf.next_to_bring_back(Design()) == with_red(2)
    and shelf.next_to_bring_back(with_red(2)) == with_red(1)
}

test "taking in another shelf adds what's missing, and keeps the place of a best that's loaded" {
  var ours = Shelf(), theirs = Shelf()
  for setting in [1, 2, 3] { ours.put(with_red(setting)) }
  for setting in [1, 4] { theirs.put(with_red(setting)) }
  ours.mark_loaded(with_red(2))
  ours.take_in(theirs)
  expect [2, 3, 1, 4].map(it => ours.next_to_bring_back(with_red(it)))
    == [3, 1, 4, 2].map(it => some(with_red(it)))
}
