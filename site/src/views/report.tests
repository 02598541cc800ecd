import test_tabs { BrowserTab, css, wait }
import ../player {
  dive_seeds, dive_to_the_end, go_to, lay_wire, open_example, open_game, open_unslanted_reef,
  seabed_color,
}
import ../rules/dive { Dive }
import ../rules/lessons
import ../rules/seabed

with test_tabs

fn percents(tab: BrowserTab, selector: Str) -> List<Int> {
  tab.texts(css(selector)).filter_map(text => (try text.strip_suffix("%")).to_int())
}

test "a gaudy octopus is spotted on new ground, and no sooner than the shark looks" {
  set_time_limit(120s)
  tab = open_game()
  practice_ground = seabed_color(tab, 670, 128)
  tab.click("Face the shark")
  expect seabed_color(tab, 670, 128) != practice_ground
  wait(2s)
  expect tab.texts(css(".pass b")) == ["–", "–", "–", "–"]
  wait(1500ms)
  expect percents(tab, ".pass b").size == 1 and tab.is_visible("Skip")
  wait(2s)
  expect tab.texts(css(".outcome")) == ["Spotted on pass 1"] and tab.value("Replay") == "2800"
}

test "the clue that's named is the one with the highest meter" {
  set_time_limit(120s)
  tab = open_example("Sand flats")
  go_to(tab, "Ripples")
  dive_to_the_end(tab)
  strengths = percents(tab, ".strength")
  expect strengths[2] >= 100 and strengths[2] > max(strengths[0], strengths[1])
  expect percents(tab, ".pass b") == [strengths[2]]
  expect tab.has_text(css(".finding"), "Strongest clue: texture. The ground is more boldly marked")

  // The mark at 100% is two thirds of the way along a bar.
  for i, clue in ["edge", "shade", "texture"] {
    bar = tab.attribute(css(".clue-{clue} .track > div"), "style")
    expect bar == "width: {min(strengths[i] * 2 / 3, 100)}%;"
  }

  // Practice takes up at the same spot, so its meters agree with the shark.
  tab.click("Practice here")
  expect tab.is_visible("Face the shark") and percents(tab, ".strength") == strengths
}

test "a good skin survives four passes, earns its stars, and is offered the next habitat" {
  set_time_limit(120s)
  tab = open_example("Dunes")
  dive_to_the_end(tab)
  worst = percents(tab, ".pass b").max() else 0
  stars = if worst < 60 { "★★★" } else if worst < 80 { "★★☆" } else { "★☆☆" }
  expect percents(tab, ".pass b").size == 4 and worst < 100
  expect tab.texts(css(".outcome")) == ["Safely across {stars}"]
  expect percents(tab, ".pass[aria-pressed=true] b") == [worst]
  tab.click(css(".pass", showing: "Pass 3"))
  expect tab.value("Replay") == "10800"
  expect percents(tab, ".strength").max() == percents(tab, ".pass b")[2]
  tab.click("Next: Ripples")
  expect tab.has_text(css(".advice"), "Make Stripes")
}

test "the replay plays to its end, stops, and starts over" {
  set_time_limit(120s)
  tab = open_game()
  dive_to_the_end(tab)
  tab.click("Play")
  wait(3s)
  expect tab.value("Replay") == "4000"
  tab.click("Play")
  expect tab.value("Replay") == "0" and tab.is_visible("Pause")
  tab.type("Replay", "1000")
  wait(1s)
  expect tab.value("Replay") == "1000"
  tab.click("Dive again")
  expect tab.texts(css(".pass b")) == ["–", "–", "–", "–"]
}

test "rewiring in the middle of a dive calls it off, and so does leaving the habitat" {
  set_time_limit(120s)
  tab = open_game()
  tab.click("Face the shark")
  wait(1s)
  lay_wire(tab, "Darkness", "Brown Amount")
  expect tab.is_visible("The dive was called off, since the design changed.")
  tab.click("Face the shark")
  expect tab.count(css(".outcome")) == 1
  go_to(tab, "Pebbles")
  wait(5s)
  expect tab.count(css(".outcome")) == 0
}

test "the replay closes when the design changes, by a knob, by Undo or in another tab" {
  set_time_limit(240s)
  (other, tab) = (open_game(), open_game())
  for way in 0..3 {
    dive_to_the_end(tab)
    expect tab.is_visible("Practice here")
    match way {
      0 => tab.type("Red Amount", "90")
      1 => tab.click("Undo")
      else => other.click("Add Blur")
    }

    expect not tab.is_visible("Practice here") and tab.is_visible("Face the shark")
  }
}

test "moving a block, or undoing that, ends neither a dive nor its replay" {
  set_time_limit(120s)
  tab = open_game()
  tab.click("Face the shark")
  tab.press_in("Move Stripes", "left")
  tab.click("Skip")
  tab.drag(css(".handle"), "To Yellow Amount")
  tab.click("Undo")
  expect tab.is_visible("Practice here") and tab.count(css(".toast")) == 0
  tab.type("Red Amount", "90")
  expect tab.is_visible("Face the shark")
}

test "a pass at which the shark looked elsewhere says so, and still names its clue" {
  set_time_limit(120s)
  tab = open_example("The reef")
  dive_to_the_end(tab)
  expect tab.has_text(css(".outcome"), "Safely across") and tab.is_visible("Dive again")
  missed = tab.texts(css(".pass b")).find_where(text => text.starts_with("Unseen"))
    else panic("the shark found it every time")
  tab.click(css(".pass", showing: "Pass {missed + 1}"))
  expect tab.has_text(css(".miss"), "the wrong spot, where its strongest clue was")
}

test "a look just beside the octopus is a narrow escape, and is scored as any Unseen pass" {
  set_time_limit(120s)
  tab = open_example("Sand flats")

  // On the fourteenth seabed, the shark's last look is one step off.
  for _ in 0..13 { tab.click("New ground") }
  dive_to_the_end(tab)
  expect tab.texts(css(".pass b")) == ["52%", "26%", "72%", "Unseen 24%"]
  expect tab.texts(css(".outcome")) == ["Safely across ★★☆"]
  tab.click(css(".pass", showing: "Pass 4"))
  expect tab.texts(css(".miss")) == [
    "A narrow escape: the shark just missed. Where it bit, its strongest clue was texture, at 161%.",
  ]

  expect percents(tab, ".strength") == [21, 24, 13]
  tab.click("Practice here")
  expect percents(tab, ".strength") == [21, 24, 13]
}

test "the replay opens on an Unseen pass that cost stars, and says what to mend" {
  set_time_limit(120s)
  tab = open_unslanted_reef()
  dive_to_the_end(tab)
  expect tab.texts(css(".pass b")) == ["Unseen 49%", "Unseen 48%", "87%", "Unseen 226%"]
  expect tab.texts(css(".outcome")) == ["Safely across ★☆☆"]
  expect tab.texts(css(".pass[aria-pressed=true] small")) == ["Pass 4"]
  expect tab.texts(css(".miss")) == [
    "The shark never found the octopus. It eyed the wrong spot, where its strongest clue was shade, at 78%.",
  ]

  sentence = "The markings don't run as the ground's do on the front arms."
  expect tab.is_visible("If it had looked right at the octopus")
  expect percents(tab, ".strength") == [24, 15, 226]
  expect tab.texts(css(".finding")) == ["Strongest clue: texture. {sentence}"]
  tab.click("Practice here")
  expect percents(tab, ".strength") == [24, 15, 226] and tab.has_text(css(".finding"), sentence)
}

test "the board stays where it is, whichever pass is reported" {
  set_time_limit(120s)
  tab = open_unslanted_reef()
  board = tab.bounding_box(css(".board"))
  dive_to_the_end(tab)
  for pass in 1..=4 {
    tab.click(css(".pass", showing: "Pass {pass}"))
    expect tab.bounding_box(css(".board")) == board
  }
}

// These dives have misses on every side, by anything from 29 pixels to 497. The two that are
// nearest to the ring are by 72 and 80.
test "a pass is called a narrow escape exactly when the shark's ring is round the octopus" {
  set_time_limit(240s)
  tab = open_example("Ripples")
  for seed in dive_seeds {
    dive_to_the_end(tab)
    expected = Dive(lessons.worked_example(:ripples), seabed.generate(:ripples, seed), seed)
    for stretch, pass in expected.passes {
      (spot, clue) = (pass.verdict.place, pass.verdict.strongest)
      if spot == pass.place { continue }
      is_in_ring = F64(spot.x - pass.place.x).hypot(F64(spot.y - pass.place.y)) < 74.0
      tab.click(css(".pass", showing: "Pass {stretch + 1}"))
      expect tab.has_text(css(".miss"), "narrow escape") == is_in_ring
      expect tab.has_text(css(".miss"), "never found") == not is_in_ring
      expect tab.has_text(css(".miss"), " bit") == (clue.strength >= 100)
      expect tab.has_text(css(".miss"), "was {clue.sign.clue.name}, at {clue.strength}%.")
    }

    tab.click("Practice here")
  }
}
