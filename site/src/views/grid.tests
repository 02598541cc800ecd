import test_tabs { BrowserTab, css, wait }
import ../player {
  dive_to_the_end, go_to, is_about, marks, meters_of, open_example, open_game, reading_at,
  run_trial, seabed_color, shows,
}
import ../rules/design { Design }
import ../rules/dive { Practice, practice_at, resting_place }
import ../rules/lessons
import ../rules/samples { unslanted_reef }
import ../rules/seabed { Habitat }

with test_tabs

fn practice_on(habitat: Habitat, design: Design, seed: Int, place_number: Int) -> Practice {
  practice_at(design, seabed.generate(habitat, seed), resting_place(seed, place_number - 1))
}

fn expect_named_and_marked(tab: BrowserTab, practice: Practice) {
  (forecast, finding) = (practice.forecast, practice.forecast.strongest)
  expect tab.texts(css(".strength")) == meters_of(forecast) and marks(tab, forecast)
  expect tab.has_text(
    css(".finding"),
    "Strongest clue: {finding.sign.clue.name}. {finding.sentence()}",
  )

  tab.click("Hide marks")
  expect not marks(tab, forecast) and shows(tab, practice.scene, forecast.place)
  tab.click("Show marks")
}

test "a chosen reading opens practice there, and its clue and marks follow the design" {
  set_time_limit(120s)
  tab = open_example("The reef")
  tab.click("To Stripes Slant")
  run_trial(tab)
  tab.click(reading_at(3, 3))
  expect tab.texts(css(".strength")) == ["36%", "23%", "205%"]
  expect tab.has_text(
    css(".finding"),
    "The markings don't run as the ground's do on the right arms.",
  )
  expect_named_and_marked(tab, practice_on(:reef, unslanted_reef(), 3, 3))
  tab.click("Undo")
  mended = practice_on(:reef, lessons.worked_example(:reef), 3, 3)
  expect mended.forecast.strongest.strength == 39 and tab.is_visible("Out of date")
  expect_named_and_marked(tab, mended)
  tab.click("Redo")
  expect not tab.is_visible("Out of date") and tab.is_visible("Seabed 3, place 3")
}

test "the marks go when the octopus is moved, or the ground is changed" {
  set_time_limit(120s)
  tab = open_example("Dunes")
  run_trial(tab)
  practice = practice_on(:dunes, lessons.worked_example(:dunes), 2, 2)
  for way in 0..4 {
    tab.click(reading_at(2, 2))
    expect marks(tab, practice.forecast)
    match way {
      0 => for key in ["right", "left"] { tab.press_in("The seabed", key) }
      1 => tab.click("New ground")
      2 => for habitat in ["Ripples", "Dunes"] { go_to(tab, habitat) }
      else => {
        dive_to_the_end(tab)
        tab.click("Practice here")
      }
    }

    wait(1s)
    expect not marks(tab, practice.forecast) and not tab.has_text(css(".finding"), "Strongest")
    expect tab.count(css(".cell[aria-pressed=true]")) == 0
  }
}

test "the arrow keys go between readings, Enter chooses one, and Tab leaves the grid" {
  set_time_limit(120s)
  tab = open_example("Dunes")
  run_trial(tab)
  for key in ["tab", "up", "end", "right", "left", "down", "down", "enter"] { tab.press(key) }
  expect tab.is_focused(reading_at(7, 3))
  tab.press("tab")
  expect tab.is_focused("Add Blur")
  expect_named_and_marked(tab, practice_on(:dunes, lessons.worked_example(:dunes), 7, 3))
}

// Both runs draw the same random numbers, so a look that set the seeds back would part them.
test "a look at a trial's seabed makes no difference to which seabeds come next" {
  set_time_limit(120s)
  is_looking = each(false, true)
  tab = open_game()
  run_trial(tab)
  for (button, color) in [("New ground", (169, 145, 80)), ("Face the shark", (203, 185, 130))] {
    if is_looking { tab.click(reading_at(3, 1)) }
    tab.click(button)
    expect is_about(seabed_color(tab, 480, 128), color)
  }
}
