import ./lessons
import ./samples { crust_with_level, dunes_with_radius, trial_of, unslanted_reef, with_strengths }

fn bands_of(tried: Trial) -> List<Int> { Band.all.map(band => tried.count_in(band)) }

// The worst reading's strength, seabed and place.
fn worst_of(tried: Trial) -> (Int, Int, Int) {
  (tried.readings[tried.worst()].strength, seabed_of(tried.worst()), place_number_of(tried.worst()))
}

test "the reef example's trial" {
  set_time_limit(120s)
  tried = trial_of(lessons.worked_example(:reef), :reef)
  expect tried.readings[..4].map(reading => reading.strength) == [30, 51, 42, 60]
  expect bands_of(tried) == [27, 4, 1, 0] and tried.score().average() == "45.5"
  expect worst_of(tried) == (89, 4, 1)
  expect tried.readings[tried.worst()].sentence()
    == "The markings are too fine or too sharp on the left arms."
}

test "the reef example's trial with no wire to its Stripes' Slant" {
  set_time_limit(120s)
  tried = trial_of(unslanted_reef(), :reef)
  expect bands_of(tried) == [20, 5, 2, 5] and tried.score().average() == "69.4"
  expect worst_of(tried) == (205, 3, 3)
}

test "a trial on the Dunes tells one Radius from another" {
  set_time_limit(120s)
  (radius, bands, total, average) = each(
    (80, [16, 8, 7, 1], 2063, "64.5"),
    (100, [10, 19, 3, 0], 2148, "67.1"),
    (91, [26, 6, 0, 0], 1692, "52.9"),
  )

  tried = trial_of(dunes_with_radius(radius), :dunes)
  expect bands_of(tried) == bands and tried.score() == Score { strikes: bands[3], total }
  expect tried.score().average() == average
}

test "a reading of exactly 100% is in the last band" {
  set_time_limit(120s)
  tried = trial_of(crust_with_level(40), :crust)
  expect worst_of(tried) == (100, 6, 2) and bands_of(tried) == [10, 18, 3, 1]
  expect tried.score().average() == "63.1"
}

test "each band ends just under its limit" {
  expect bands_of(with_strengths([59, 60, 79, 80, 99, 100, 255])) == [26, 2, 2, 2]
}

test "a tie for the worst goes to the earliest seabed, and then place" {
  expect worst_of(with_strengths([1, 2, 3, 4, 5, 6, 9, 9, 9])) == (9, 2, 3)
  expect worst_of(with_strengths([])) == (0, 1, 1)
}

test "an average's half is rounded up" {
  averages = [0, 7, 8, 24, 1608, 3199].map(total => Score { strikes: 0, total }.average())
  expect averages == ["0.0", "0.2", "0.3", "0.8", "50.3", "100.0"]
}

test "a station is found by its seabed and its place" (station: Station) {
  expect station_at(seabed_of(station), place_number_of(station)) == station
}
