// Where dragged wires and blocks land, when blocks overlap or the board is covered or moves.
import test_tabs { BrowserTab, css, role }
import ../player { inputs_of, lay_wire, open_game }

with test_tabs

// Drags a block by its name until its corner is at this point of the board.
fn move_block(tab: BrowserTab, name: Str, x: F64, y: F64) {
  tab.point_at("Move {name}", 30.0, 10.0)
  tab.pointer_down()
  tab.point_at(css(".board"), x + 30.0, y + 10.0)
  tab.pointer_up()
}

fn drop_wire(tab: BrowserTab, plug: Str, target: Str, x: F64, y: F64) {
  tab.hover(plug)
  tab.pointer_down()
  tab.point_at(target, x, y)
  tab.pointer_up()
}

fn open_with_wired_blur_and(block: Str) -> BrowserTab {
  tab = open_game()
  for step in ["Clear", "Add Blur", "Add {block}"] { tab.click(step) }
  lay_wire(tab, "Darkness", "Blur In")
  tab
}

test "a wire that's let go on the top block's dot doesn't go into the block beneath" {
  set_time_limit(120s)
  tab = open_with_wired_blur_and("Threshold")
  for name in ["Blur", "Threshold"] { move_block(tab, name, 1150.0, 370.0) }
  expect tab.bounding_box("To Blur In") == tab.bounding_box("To Threshold In")
  lay_wire(tab, "Redness", "Threshold In")
  expect inputs_of(tab, "Threshold")[0] == "In Redness"
  expect inputs_of(tab, "Blur")[0] == "In Darkness"
}

test "a wire that's let go where blocks overlap goes to the one that shows there" {
  set_time_limit(120s)
  tab = open_with_wired_blur_and("Invert")
  move_block(tab, "Blur", 640.0, 140.0)
  move_block(tab, "Invert", 600.0, 140.0)
  drop_wire(tab, "From Redness", role(:img, "Signal of Invert"), 27.0, 20.0)
  expect inputs_of(tab, "Invert") == ["In Redness"] and inputs_of(tab, "Blur")[0] == "In Darkness"
  drop_wire(tab, "From Contrast", role(:img, "Signal of Blur"), 48.0, 13.0)
  expect inputs_of(tab, "Invert") == ["In Redness"] and inputs_of(tab, "Blur")[0] == "In Contrast"
}

test "a wire that's let go on bare board jumps to a dot that's near, and to no other" {
  set_time_limit(120s)
  tab = open_game()
  for step in ["Clear", "Add Blur"] { tab.click(step) }
  for (distance, reads) in [(28.0, "In 50"), (20.0, "In Redness")] {
    drop_wire(tab, "From Redness", "To Blur In", 13.0 - distance, 13.0)
    expect inputs_of(tab, "Blur")[0] == reads
  }
}
