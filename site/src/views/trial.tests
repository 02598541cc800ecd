import test_tabs { css }
import ../player { average_of, open_example, run_trial }
import ../rules/lessons
import ../rules/samples { trial_of }

with test_tabs

test "a trial shows each reading in its band, the bands' counts, the average and the worst" {
  set_time_limit(120s)
  tab = open_example("The reef")
  run_trial(tab)

  // The grid is read a place at a time.
  tried = trial_of(lessons.worked_example(:reef), :reef)
  readings = List.filled_by(32, i => tried.readings[i % 8 * 4 + i / 8])
  expect tab.texts(css(".cell")) == readings.map(it => "{it.strength}% {it.sign.clue.name}")
  expect tab.texts(css("td:nth-child(2) .cell b")) == ["30%", "51%", "42%", "60%"]
  expect tab.texts(css(".cell.band-high b")) == ["89%"]
  expect tab.count(css(".cell.band-low")) == 27 and tab.count(css(".cell.band-middling")) == 4
  expect tab.texts(css(".bands li"))
    == ["27 under 60%", "4 under 80%", "1 under 100%", "0 at 100% or more"]
  expect average_of(tab) == "45.5"
  expect tab.texts(css(".worst")) == [
    "Worst: 89%, on seabed 4 at place 1. The markings are too fine or too sharp on the left arms.",
  ]

  expect tab.texts(css(".habitat .stars")) == List.filled(6, "☆☆☆")
}
