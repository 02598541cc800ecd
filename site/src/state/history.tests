// Undo and Redo.
import random
import test_tabs { BrowserTab, css, role }
import ../player { block_names, inputs_of, lay_wire, open_example, open_game }

with test_tabs

test "blocks are added and removed, and each step can be undone and redone" {
  set_time_limit(120s)
  tab = open_game()
  expect tab.is_disabled("Undo") and tab.is_disabled("Redo")
  tab.click("Add Blur")
  tab.click("Add Blur")
  tab.click("Remove Stripes")
  expect block_names(tab) == ["Blur", "Blur 2"] and inputs_of(tab, "Brown") == ["Amount 0"]
  tab.click("Undo")
  expect inputs_of(tab, "Brown") == ["Amount Stripes"]
  tab.click("Undo")
  expect block_names(tab) == ["Stripes", "Blur"]
  tab.click("Redo")
  expect block_names(tab) == ["Stripes", "Blur", "Blur 2"]
}

test "Show me fills the board for the reef, and Undo brings back the player's own wiring" {
  set_time_limit(120s)
  tab = open_example("The reef")
  expect block_names(tab).size == 12 and tab.is_disabled("Add Blur")
  tab.click("Undo")
  expect block_names(tab) == ["Stripes"] and tab.is_enabled("Add Blur")
}

test "one drag of a knob is one step to undo" {
  set_time_limit(120s)
  tab = open_game()
  tab.point_at("Red Amount", 40.0, 6.0)
  tab.pointer_down()
  for x in [50.0, 70.0, 120.0] { tab.point_at("Red Amount", x, 6.0) }
  tab.pointer_up()
  tab.press_in("Red Amount", "left")
  expect inputs_of(tab, "Red") == ["Amount 99"]
  tab.click("Undo")
  expect inputs_of(tab, "Red") == ["Amount 100"]
  tab.click("Undo")
  expect tab.value("Red Amount") == "45" and tab.is_disabled("Undo")
}

// Takes hold of a knob, drags it to each setting in turn, and lets go.
fn drag_knob(tab: BrowserTab, knob: Str, settings: [Int]) {
  start = tab.value(knob).to_int() else panic("a knob's value is a number")
  for index, setting in [start] + settings {
    // The thumb is 7 pixels wide, on a track of 86.
    tab.point_at(knob, 3.5 + 0.79 * F64(setting), 6.0)
    if index == 0 { tab.pointer_down() }
    expect tab.value(knob) == "{setting}"
  }

  tab.pointer_up()
}

test "a knob that's dragged away and back leaves no step to undo" {
  set_time_limit(120s)
  tab = open_game()
  tab.click("Add Blur")
  drag_knob(tab, "Red Amount", [94, 45])
  tab.click("Undo")
  expect block_names(tab) == ["Stripes"] and tab.is_disabled("Undo")
}

type Gesture = press(Text) | drag(knob: Text, settings: List<Int>) | switch_wire

// Red's knob starts at 45, or at 0 once it's cleared. A new Blur's has never been set, and is
// at 50.
const gestures: List<Gesture> = [
  :drag("Red Amount", [94, 45]),
  :drag("Red Amount", [94, 45, 0]),
  :drag("Red Amount", [45, 0]),
  :drag("Red Amount", [45]),
  :press("Add Blur"),
  :drag("Blur Radius", [70, 50]),
  :drag("Blur Radius", [70]),
  :press("Undo"),
  :drag("Blur Radius", [20, 50]),
  :press("Redo"),
  :press("Clear"),
  :drag("Red Amount", [45]),
  :drag("Red Amount", [0]),
  :press("Clear"),
  :press("Show me"),
  :switch_wire,
  :switch_wire,
  :press("Show me"),
  :press("Undo"),
]

// Does nothing if the gesture's control isn't there to be used.
fn perform(tab: BrowserTab, gesture: Gesture) {
  match gesture {
    :press(button) => if tab.is_enabled(button) { tab.click(button) }
    :drag(knob, settings) => if tab.count(role(:field, knob)) == 1 {
      drag_knob(tab, knob, settings)
    }
    :switch_wire => if inputs_of(tab, "Yellow") == ["Amount Yellowness"] {
      tab.click("To Yellow Amount")
    } else {
      lay_wire(tab, "Yellowness", "Yellow Amount")
    }
  }
}

fn board_of(tab: BrowserTab) -> List<Text> { block_names(tab) + tab.texts(css(".socket")) }

test "a gesture is one step to undo if it changes the board, and otherwise leaves no trace" {
  set_time_limit(240s)
  tab = open_game()
  var order = copy gestures
  seed = each(0..3)
  var rng = random.new(seed)
  if seed > 0 { rng.shuffle(edit order) }

  // Every board that Undo and Redo should reach, and which of them is on show.
  var boards: List<List<Text>> = [board_of(tab)], at = 0
  for gesture in order {
    perform(tab, gesture)
    if gesture == :press("Undo") {
      at = max(at - 1, 0)
    } else if gesture == :press("Redo") {
      at = min(at + 1, boards.size - 1)
    } else if board_of(tab) != boards[at] {
      at += 1
      boards.truncate(at)
      boards.push(board_of(tab))
    }

    expect board_of(tab) == boards[at]
    expect (tab.is_enabled("Undo"), tab.is_enabled("Redo")) == (at > 0, at < boards.size - 1)
  }

  for earlier in boards[..at].reversed() {
    tab.click("Undo")
    expect board_of(tab) == earlier
  }

  expect tab.is_disabled("Undo")
}
