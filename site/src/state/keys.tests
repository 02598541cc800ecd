import random
import test_tabs { BrowserTab, css, wait }
import ../player { canvas_scale, card_of, move_block, open_game, saved_design }

with test_tabs

// Covers a distance with the arrow keys, by long steps and then by short ones.
fn step_by(tab: BrowserTab, distance: Int, back: Str, forward: Str) {
  key = if distance < 0 { back } else { forward }
  for _ in 0..distance.abs() / 16 { tab.press(key) }
  for _ in 0..distance.abs() % 16 { tab.press("shift+{key}") }
}

test "wherever a pointer can put a block or the octopus, the keys can too" {
  set_time_limit(240s)
  var rng = random.new(each(1, 2))
  (dx, dy) = (rng.below(121) - 60, -6 - rng.below(40))
  (by_pointer, by_keys) = (open_game(browser: "mouse"), open_game(browser: "keyboard"))

  move_block(by_pointer, "Stripes", F64(630 + dx), F64(268 + dy))
  scale = canvas_scale(by_pointer)
  by_pointer.point_at("The seabed", F64(288 + dx) * scale, F64(128 + dy) * scale)
  by_pointer.pointer_down()
  by_pointer.pointer_up()

  for target in ["Move Stripes", "The seabed"] {
    by_keys.focus(target)
    step_by(by_keys, dx, "left", "right")
    step_by(by_keys, dy, "up", "down")
  }

  wait(2s)
  expect saved_design(by_keys) == saved_design(by_pointer)
  expect by_keys.texts(css(".strength, .reading")) == by_pointer.texts(css(".strength, .reading"))
}

test "the arrow keys move a block, and stop it at the board's edge" {
  set_time_limit(120s)
  tab = open_game()
  start = card_of(tab, "Stripes")
  tab.focus("Move Stripes")
  for key in ["left", "left", "down", "down", "shift+up"] { tab.press(key) }
  expect (card_of(tab, "Stripes").x, card_of(tab, "Stripes").y) == (start.x - 32.0, start.y + 7.0)
}
