import test_tabs { css }
import ../player { average_of, go_to, open_example, open_game, reading_at, run_trial }
import ../rules/lessons
import ../rules/samples { trial_of }

with test_tabs

test "a trial shows each reading in its band, the bands' counts, the average and the worst" {
  set_time_limit(120s)
  tab = open_example("The reef")
  tab.press_in("Move Blur", "down")
  run_trial(tab)

  // The grid is read a place at a time.
  tried = trial_of(lessons.worked_example(:reef), :reef)
  readings = List.filled_by(32, i => tried.readings[i % 8 * 4 + i / 8])
  expect tab.texts(css(".cell")) == readings.map(it => "{it.strength}% {it.sign.clue.name}")
  expect tab.texts(css("td:nth-child(2) .cell b")) == ["30%", "51%", "42%", "60%"]
  expect tab.texts(css(".cell.band-high b")) == ["89%"]
  expect tab.count(css(".cell.band-low")) == 27 and tab.count(css(".cell.band-middling")) == 4
  expect tab.texts(css(".bands li"))
    == ["27 under 60%", "4 under 80%", "1 under 100%", "0 at 100% or more"]
  expect average_of(tab) == "45.5"
  expect tab.texts(css(".worst")) == [
    "Worst: 89%, on seabed 4 at place 1. The markings are too fine or too sharp on the left arms.",
  ]

  expect tab.texts(css(".standing p")) == ["Par 45.5, with 0 at 100% or more.", "No best yet."]
  expect tab.texts(css(".comparison")) == ["A design from Show me is never kept as a best."]
  expect tab.texts(css(".habitat .stars")) == List.filled(6, "☆☆☆")
}

test "each trial says how it did against the best, and the best how it stands against par" {
  set_time_limit(240s)
  tab = open_example("Dunes")
  for (radius, fate, best) in [
    (80, "It became this habitat's first best.", "64.5, with 1"),
    (100, "It became the best, with fewer readings at 100% or more.", "67.1, with 0"),
    (80, "It didn't beat 67.1, which had fewer readings at 100% or more.", "67.1, with 0"),
    (95, "It became the best.", "55.8, with 0"),
    (85, "It didn't beat 55.8.", "55.8, with 0"),
    (89, "It became the best.", "53.4, with 0"),
    (89, "It tied, so the old best stayed.", "53.4, with 0"),
    (91, "It became the best.", "52.9, with 0"),
  ] {
    tab.type("Blur Radius", "{radius}")
    run_trial(tab)
    against_par = if radius == 91 { "Beats par." } else { "Doesn't beat par." }
    expect tab.texts(css(".fate")) == [fate]
    expect tab.texts(css(".standing p"))[1] == "Best {best} at 100% or more. {against_par}"
    if radius == 100 {
      differences = tab.texts(css(".difference"))
      expect tab.texts(css(".tally")) == ["Against 64.5: 14 lower, 18 higher, 0 the same."]
      expect differences[0] == "+22" and differences.count(it => it.starts_with("−")) == 14
    }
  }
}

test "at 1366 by 768 the seabed, the readings and the knobs are all in view, and stay put" {
  set_time_limit(120s)
  tab = open_game()
  tab.resize(1366, 768)
  board = tab.bounding_box(css(".board"))

  // The Sand flats have the longest advice, and the last trial has a best to compare with.
  for habitat in ["Sand flats", "The reef", "Sand flats"] {
    go_to(tab, habitat)
    run_trial(tab)
    expect tab.bounding_box(css(".board")) == board
    tab.click("Show me")
    tab.click(reading_at(8, 4))
    expect tab.bounding_box(css(".board")) == board
    for box in tab.bounding_boxes(css("#seabed, .cell, .meters, .finding, .board input, .run")) {
      expect box.y >= 0.0 and box.y + box.height <= 768.0
    }
  }

  tab.resize(390, 800)
  expect not tab.overflows_horizontally(css("html"))
}
