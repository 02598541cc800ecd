import test_tabs { css, role, wait }
import ./player {
  average_of, block_names, dive_to_the_end, go_to, inputs_of, is_about, lay_wire, open_game,
  run_trial, seabed_color,
}

with test_tabs

const bare_skin = (238, 245, 238)
const full_red = (203, 55, 65)

test "the README's first game goes as it says" {
  set_time_limit(120s)
  tab = open_game()
  expect tab.texts(css(".finding")) == ["It would strike. The ground is paler than the front arms."]
  lay_wire(tab, "Redness", "Red Amount")
  lay_wire(tab, "Darkness", "Brown Amount")
  expect tab.texts(css(".meter dt")) == ["Edge", "Shade", "Texture"]
  expect tab.texts(css(".strength")) == ["14%", "28%", "11%"]
  expect tab.texts(css(".finding")) == ["It would swim on. No clue reaches 100%."]
  run_trial(tab)
  expect average_of(tab) == "34.4" and block_names(tab) == ["Stripes"]
  expect tab.texts(css(".fate")) == ["It became this habitat's first best."]
  dive_to_the_end(tab)
  expect tab.has_text(css(".outcome"), "Safely across")
}

test "each habitat has its own advice and its own ground" {
  set_time_limit(120s)
  tab = open_game()
  expect tab.has_text(css(".advice"), "The sand changes color")
  sand = seabed_color(tab, 670, 128)
  go_to(tab, "Red crust")
  expect tab.has_text(css(".advice"), "These blotches are red")
  expect seabed_color(tab, 670, 128) != sand
  go_to(tab, "Sand flats")
  expect seabed_color(tab, 670, 128) == sand
  tab.click("New ground")
  expect seabed_color(tab, 670, 128) != sand
}

test "a knob colors its pigment's preview and the octopus" {
  set_time_limit(120s)
  tab = open_game()
  tab.click("Clear")
  expect is_about(seabed_color(tab, 288, 94), bare_skin)
  tab.type("Red Amount", "100")
  expect inputs_of(tab, "Red") == ["Amount 100"]
  expect is_about(seabed_color(tab, 288, 94), full_red)
  preview = tab.color_at(role(:img, "Signal of Red"), 30.0, 30.0)
  expect (preview.r, preview.g, preview.b) == full_red
}

test "the octopus goes where it's sent, by the pointer or the keys" {
  set_time_limit(120s)
  tab = open_game()
  tab.click("Clear")
  tab.click("The seabed")
  wait(2s)
  expect is_about(seabed_color(tab, 384, 94), bare_skin)
  expect not is_about(seabed_color(tab, 288, 94), bare_skin)
  for _ in 0..3 { tab.press_in("The seabed", "right") }
  wait(2s)
  expect is_about(seabed_color(tab, 432, 94), bare_skin)
}

test "the help explains every sense and block, slips, stars and trials, and Escape closes it" {
  set_time_limit(120s)
  tab = open_game()
  tab.click("How to play")
  expect tab.count(css(".terms dt")) == 15
  expect tab.has_text(role(:dialog), "To slip a block into a wire")
  expect tab.has_text(role(:dialog), "whether or not the shark looked there")
  expect tab.has_text(role(:dialog), "Fewer readings at 100% or more wins")
  tab.press("escape")
  expect tab.count(role(:dialog)) == 0
}

test "random clicks, keys and reloads don't break the page" {
  set_time_limit(240s)
  open_game().run_random_steps(80)
}
