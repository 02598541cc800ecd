import ./design { pigment_socket }
import ./nodes { Percent }

fn with_red(setting: Percent) -> Design {
  var design = Design()
  design.set_knob(pigment_socket(:red), setting)
  design
}

test "going back from any design reaches every other that was put on the shelf" (
  settings: List<Percent>,
  start: Percent,
) {
  var shelf = Shelf(), current = with_red(start), reached = Set.of([start])
  for setting in settings { shelf.put(with_red(setting)) }
  for _ in settings {
    current = shelf.before(current) else break
    reached.add(current.knob(pigment_socket(:red)))
  }

  expect reached == Set.of(settings + [start])
}

test "the design that was put there last comes back first, and there's none if it's the only one" {
  var shelf = Shelf()
  expect shelf.before(Design()) is none
  shelf.put(with_red(1))
  expect shelf.before(with_red(1)) is none
  for setting in [2, 1] { shelf.put(with_red(setting)) }
  expect shelf.before(Design()) == with_red(1)
}

test "a design that's replaced comes back next, wherever either of the two was on the shelf" {
  (outgoing, incoming) = (with_red(each(1, 2, 3, 4)), with_red(each(1, 2, 3, 5)))
  var shelf = Shelf()
  for setting in [1, 2, 3] { shelf.put(with_red(setting)) }
  shelf.put_behind(outgoing, incoming)
  expect outgoing == incoming or shelf.before(incoming) == outgoing
}
