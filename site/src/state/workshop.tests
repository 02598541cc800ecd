import test_tabs
import ../player { block_names, inputs_of, lay_wire, open_game }

with test_tabs

const changed_elsewhere = "The design was changed in another tab. This is the newest, so try again."

test "the design outlasts a reload, unless someone has edited a loop into it" {
  set_time_limit(120s)
  tab = open_game()
  tab.click("Add Blur")
  lay_wire(tab, "Grain", "Blur In")
  tab.type("Blur Radius", "71")
  tab.reload()
  expect inputs_of(tab, "Blur") == ["In Grain", "Radius 71"]

  text = tab.stored(:local, "design") else ""
  looped = text.replace(`{"node":11,"input":0},4]`, `{"node":11,"input":0},11]`)
  expect looped != text
  tab.store(:local, "design", looped)
  tab.reload()
  expect block_names(tab) == ["Stripes"]
}

test "two tabs share one design, and neither can undo the other's work" {
  set_time_limit(120s)
  (first, second) = (open_game(), open_game())
  first.click("Add Blur")
  second.click("Add Mix")
  expect block_names(first) == ["Stripes", "Blur", "Mix"] and first.is_disabled("Undo")
}

test "the game can still be played when nothing can be saved" {
  set_time_limit(120s)
  tab = open_game()
  tab.set_storage_full(true)
  tab.click("Add Blur")
  tab.click("Add Mix")
  expect block_names(tab) == ["Stripes", "Blur", "Mix"]
}

test "a tab that missed another's work doesn't save over it" {
  set_time_limit(120s)
  tab = open_game()
  tab.click("Add Blur")
  theirs = tab.stored(:local, "design")
  tab.click("Undo")
  tab.store(:local, "design", theirs, is_heard: false)
  tab.click("Add Mix")
  expect block_names(tab) == ["Stripes", "Blur"]
  expect tab.is_visible(changed_elsewhere)
  tab.click("Add Mix")
  tab.reload()
  expect block_names(tab) == ["Stripes", "Blur", "Mix"]
}
