import json
import ./design { Design, Position, pigment_socket }
import ./samples { dunes_with_radius, trial_of, with_strengths }

test "par is the worked example's trial" {
  set_time_limit(120s)
  (habitat, average, strikes) = each(
    (Habitat.sand, "34.4", 1),
    (Habitat.dunes, "53.4", 0),
    (Habitat.ripples, "42.9", 0),
    (Habitat.pebbles, "53.9", 1),
    (Habitat.crust, "58.4", 1),
    (Habitat.reef, "45.5", 0),
  )

  expect par(habitat) == trial_of(lessons.worked_example(habitat), habitat).score()
  expect (par(habitat).average(), par(habitat).strikes) == (average, strikes)
}

test "the Dunes' best follows the trials of one Radius after another" {
  set_time_limit(240s)
  var bests = Bests()
  for (radius, total, fate) in [
    (80, 2063, Fate.became_best),
    (100, 2148, Fate.became_best),
    (95, 1786, Fate.became_best),
    (85, 1828, Fate.fell_short),
    (89, 1709, Fate.became_best),
    (91, 1692, Fate.became_best),
  ] {
    tried = trial_of(dunes_with_radius(radius), :dunes)
    outcome = bests.offer(tried)
    expect (tried.score().total, outcome.fate) == (total, fate)
    expect beats(tried.score(), par(:dunes)) == (radius == 91)
    rival = outcome.rival else continue
    if radius == 100 {
      expect tally(tried, rival) == Tally { lower: 14, higher: 18, same: 0 }
      expect difference(tried, rival, 0) == 22
    }

    if radius == 85 {
      expect tally(tried, rival) == Tally { lower: 16, higher: 16, same: 0 }
    }
  }

  // What's read back from storage gives the same readings again.
  best = json.decode<Bests>(json.encode(bests)).of(:dunes) else panic("the Dunes have a best")
  expect best.design == dunes_with_radius(91) and trial_of(best.design, :dunes) == best
}

test "a tie keeps the old best" {
  set_time_limit(120s)
  var bests = Bests(), design = dunes_with_radius(89)
  first = trial_of(design, :dunes)
  expect first.readings == trial_of(lessons.worked_example(:dunes), :dunes).readings
  _ = design.add(:invert, Position { x: 300, y: 40 })
  second = trial_of(design, :dunes)
  expect [first, second].map(tried => bests.offer(tried).fate) == [:became_best, :fell_short]
  expect tally(second, first) == Tally { lower: 0, higher: 0, same: 32 }
    and bests.of(:dunes) == first
}

test "no example is kept as a best in any habitat, wherever its blocks are" {
  (example, habitat) = (Habitat.all[each(0..6)], Habitat.all[each(0..6)])
  var bests = Bests(), design = lessons.worked_example(example)
  for id in design.blocks.keys() { design.move(id, Position { x: 200, y: 9 }) }
  expect bests.offer(with_strengths([], design, habitat)).fate == :only_an_example
  expect bests.of(habitat) is none
  design.disconnect(pigment_socket(:red))
  expect bests.offer(with_strengths([], design, habitat)).fate == :became_best
}

test "each habitat's best is the earliest of its trials with the lowest rank" (
  offers: List<(Habitat, [u8; 3])>,
) {
  var bests = Bests()
  for (habitat, strengths) in offers {
    _ = bests.offer(with_strengths(strengths, Design(), habitat))
  }

  for habitat in Habitat.all {
    tried = offers.filter(offer => offer.0 == habitat).map(offer => offer.1)
    ranked = tried.sorted_by(it => 1000 * it.count(n => n >= 100) + it.sum(n => Int(n)))
    expect bests.of(habitat) == ranked.first().map(it => with_strengths(it, Design(), habitat))
  }
}
