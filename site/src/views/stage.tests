import test_tabs { BrowserTab, css }
import ../player {
  canvas_color, dive_seeds, dive_to_the_end, go_to, is_about, mark_color, marks, meters_of,
  open_example, open_game, open_unslanted_reef, parts_marked_at, reading_at, run_trial,
  seabed_color, shows,
}
import ../rules/body { Part, Place }
import ../rules/clues { Clue }
import ../rules/dive { Dive }
import ../rules/lessons
import ../rules/picture
import ../rules/samples { unslanted_reef }
import ../rules/seabed

with test_tabs

// The first resting place is at x = 96, and the lens is to its right.
fn lens_rim(tab: BrowserTab) -> (Int, Int, Int) { seabed_color(tab, 299, 168) }

// Finds how far down the octopus lies by looking for its left pupil.
fn resting_y(tab: BrowserTab) -> Int {
  rows = List.filled_by(7, i => 104 + 8 * i)
  rows.min_by(y => seabed_color(tab, 85, y - 5).1) else panic("there are rows")
}

fn marked_parts(tab: BrowserTab, color: (Int, Int, Int)) -> List<Part> {
  parts_marked_at(tab, Place { x: 96, y: resting_y(tab) }, color)
}

fn wire_with_fault(tab: BrowserTab, fault: Clue) {
  match fault {
    :edge => {
      // Deep stripes of the right shade, which stop short against smooth ground.
      go_to(tab, "Ripples")
      tab.click("Show me")
      tab.click("To Overlay Depth")
      tab.click("To Stripes Size")
      go_to(tab, "Dunes")
    }
    :shade => tab.click("Clear")
    :texture => {
      tab.click("Show me")
      go_to(tab, "Ripples")
    }
  }
}

test "the replay marks the clue that the shark named, on the part that it named" {
  set_time_limit(120s)
  clue = each(Clue.edge, Clue.shade, Clue.texture)
  color = mark_color(clue)
  tab = open_game()
  wire_with_fault(tab, clue)
  dive_to_the_end(tab)
  tab.click(css(".pass", showing: "Pass 1"))
  expect tab.has_text(css(".finding"), "Strongest clue: {clue.name}.") and lens_rim(tab) == color
  named = Part.all.filter(part => tab.has_text(css(".finding"), part.title))
  expect named.size == 1 and marked_parts(tab, color) == named

  // Before the shark arrives, there's nothing to show.
  tab.type("Replay", "1650")
  expect lens_rim(tab) != color and marked_parts(tab, color).is_empty()
}

test "each pass of the replay has the picture that the shark judged, beside its verdict" {
  set_time_limit(120s)
  tab = open_example("Dunes")
  dive_to_the_end(tab)
  ground = seabed.generate(:dunes, dive_seeds[0])
  passes = Dive(lessons.worked_example(:dunes), ground, dive_seeds[0]).passes
  for stretch in [2, 0, 3, 1] {
    tab.click(css(".pass", showing: "Pass {stretch + 1}"))
    pass = passes[stretch]
    expect shows(tab, pass.scene, pass.place, marked: pass.verdict.strongest.part)
    expect tab.texts(css(".strength")) == meters_of(pass.verdict)
    expect tab.has_text(css(".finding"), pass.verdict.strongest.sentence())
  }
}

test "for a wrong shade, the lens sets the skin's color beside the ground's" {
  set_time_limit(120s)
  tab = open_game()
  tab.click("Clear")
  tab.type("Red Amount", "100")
  dive_to_the_end(tab)
  (skin, ground) = (seabed_color(tab, 225, 190), seabed_color(tab, 263, 190))
  expect is_about(skin, (203, 55, 65))

  // One pixel of sand differs from the mean by its grit.
  expect (ground.1 - seabed_color(tab, 96, resting_y(tab) + 64).1).abs() < 12
}

test "the replay's spotlight moves to the pass that's picked" {
  set_time_limit(120s)
  tab = open_example("Dunes")
  dive_to_the_end(tab)
  tab.type("Replay", "9650")
  (first, third) = (seabed_color(tab, 96, 128), seabed_color(tab, 480, 128))
  tab.click(css(".pass", showing: "Pass 3"))
  expect seabed_color(tab, 96, 128).0 < first.0 / 2
  expect seabed_color(tab, 480, 128).0 > third.0 / 2
}

fn replay_unslanted_reef() -> (BrowserTab, Dive) {
  tab = open_unslanted_reef()
  dive_to_the_end(tab)
  (tab, Dive(unslanted_reef(), seabed.generate(:reef, dive_seeds[1]), dive_seeds[1]))
}

// How many points round the shark's dashed ring are nearly white, if it's at this spot.
fn dashes_round(tab: BrowserTab, spot: Place) -> Int {
  List.filled_by(12, i => F64(i)).count(angle => {
    (x, y) = (F64(spot.x) + 74.0 * angle.cos(), F64(spot.y) + 74.0 * angle.sin())
    canvas_color(tab, x, y).2 > 240
  })
}

test "an Unseen pass lights the octopus and marks practice's clue, and the ring stays put" {
  set_time_limit(120s)
  (tab, replayed) = replay_unslanted_reef()
  for stretch in [3, 0, 1] {
    pass = replayed.passes[stretch]
    tab.click(css(".pass", showing: "Pass {stretch + 1}"))
    expect not pass.is_found() and marks(tab, pass.forecast)

    // Outside a spotlight, the ground is under half as bright.
    (x, y) = (pass.place.x, pass.place.y + 66)
    expect 4 * seabed_color(tab, x, y).1 > 3 * Int(picture.green(pass.scene.at(x, y)))
    expect dashes_round(tab, pass.verdict.place) >= 4 and dashes_round(tab, pass.place) <= 2
  }
}

test "hiding the replay's marks shows the bare skin, and leaves the ring" {
  set_time_limit(120s)
  (tab, replayed) = replay_unslanted_reef()
  tab.click("Hide marks")
  for stretch, pass in replayed.passes {
    tab.click(css(".pass", showing: "Pass {stretch + 1}"))
    expect not marks(tab, pass.forecast) and shows(tab, pass.scene, pass.place)
    expect dashes_round(tab, pass.verdict.place) >= 4
  }

  tab.click("Show marks")
  expect marks(tab, replayed.passes[3].forecast)
}

test "one choice of Hide marks serves practice and the replay, until a reload" {
  set_time_limit(120s)
  tab = open_example("Dunes")
  run_trial(tab)
  tab.click(reading_at(2, 2))
  tab.click("Hide marks")
  dive_to_the_end(tab)
  expect tab.texts(css(".marks button")) == ["Show marks"]
  tab.click("Practice here")
  tab.click(reading_at(2, 2))
  expect tab.texts(css(".marks button")) == ["Show marks"]
  tab.reload()
  dive_to_the_end(tab)
  expect tab.texts(css(".marks button")) == ["Hide marks"]
}

test "the six squares are drawn round the patches that are sensed" {
  set_time_limit(120s)
  tab = open_game()

  // The octopus is at (288, 128), and these are the patches' top left corners.
  for (x, y) in [(349, 114), (322, 180), (226, 180), (199, 114), (226, 48), (322, 48)] {
    expect canvas_color(tab, F64(x) + 2.0, F64(y) + 0.2) == (0xe6, 0xff, 0xfb)
  }
}

test "in a narrow window, tabbing back to the toolbar doesn't leave the focus behind the seabed" {
  set_time_limit(120s)
  tab = open_game()
  tab.resize(900, 640)
  tab.focus("From Streaks")
  tab.scroll_by(css(".board"), 0.0, 2000.0)
  for _ in 0..7 { tab.press("shift+tab") }
  expect tab.is_focused("Show me")
  expect not tab.bounding_box("Show me").overlaps(tab.bounding_box(css(".stage")))
}

test "at any size of window, no control is behind the seabed while it has the focus" {
  set_time_limit(240s)
  tab = open_game()
  for (window_width, window_height) in [
    (320, 600), (390, 700), (700, 600), (1000, 600), (1280, 600),
  ] {
    tab.resize(window_width, window_height)
    tab.focus("From Stripes")
    tab.scroll_by(css(".node[aria-label=Stripes]"), 0.0, 2000.0)
    while not tab.is_focused("The seabed") {
      is_hidden = tab.bounding_box(css(":focus")).overlaps(tab.bounding_box(css(".stage")))
      expect (window_width, tab.name_of(css(":focus")), is_hidden) is (_, _, false)
      tab.press("shift+tab")
    }
  }
}
