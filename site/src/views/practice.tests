import test_tabs { BrowserTab, css, wait }
import ../player { go_to, meters_of, open_game, shows }
import ../rules/body { Place }
import ../rules/design { pigment_socket }
import ../rules/dive { Practice, practice_at }
import ../rules/lessons
import ../rules/seabed

with test_tabs

fn expect_practice(tab: BrowserTab, practice: Practice) {
  expect tab.texts(css(".strength")) == meters_of(practice.forecast)
  expect tab.texts(css(".finding")) == ["It would strike. {practice.forecast.strongest.sentence()}"]
  expect shows(tab, practice.scene, practice.forecast.place)
}

test "the meters are practice's for the goal, both on the way there and once the octopus settles" {
  set_time_limit(120s)
  tab = open_game()
  (design, ground) = (lessons.first_design(), seabed.generate(:sand, 8))
  start = practice_at(design, ground, Place { x: 288, y: 128 })
  goal = practice_at(design, ground, Place { x: 448, y: 144 })
  expect_practice(tab, start)
  for _ in 0..10 { tab.press_in("The seabed", "right") }
  tab.press_in("The seabed", "down")
  wait(600ms)
  expect not shows(tab, start.scene, start.forecast.place)
    and not shows(tab, goal.scene, goal.forecast.place)
  expect meters_of(goal.forecast) != meters_of(start.forecast)
  expect tab.texts(css(".strength")) == meters_of(goal.forecast)
  wait(2s)
  expect_practice(tab, goal)
}

test "a settled octopus's meters and picture follow the design and the ground" {
  set_time_limit(120s)
  tab = open_game()
  place = Place { x: 288, y: 128 }
  var design = lessons.first_design()
  design.set_knob(pigment_socket(:red), 10)
  tab.type("Red Amount", "10")
  expect_practice(tab, practice_at(design, seabed.generate(:sand, 8), place))
  go_to(tab, "Pebbles")
  expect_practice(tab, practice_at(design, seabed.generate(:pebbles, 8), place))
}

test "the keys can reach a row between their long steps, where a dive may rest" {
  set_time_limit(120s)
  tab = open_game()
  for _ in 0..8 { tab.press_in("The seabed", "shift+up") }
  wait(2s)
  ground = seabed.generate(:sand, 8)
  expect_practice(tab, practice_at(lessons.first_design(), ground, Place { x: 288, y: 120 }))
}
