// The gestures on the board. Where a dragged wire lands is tested in sight.tests.
import random
import test_tabs { BrowserTab, css, role, wait }
import ../player {
  Aim, average_of, card_of, carry, dive_to_the_end, go_to, hold, inputs_of, lay_wire, move_block,
  on_board, open_example, open_game, point, run_trial, saved_design, shift_drag, slip_in,
}

with test_tabs

// Laying wires.

test "following the first advice hides the octopus, whichever way the wires are dragged" {
  set_time_limit(120s)
  tab = open_game()
  expect tab.has_text(css(".finding"), "It would strike.")
  lay_wire(tab, "Darkness", "Brown Amount")
  tab.drag("To Red Amount", "From Redness")
  expect inputs_of(tab, "Red") == ["Amount Redness"]
  expect inputs_of(tab, "Brown") == ["Amount Darkness"]
  expect tab.has_text(css(".finding"), "It would swim on.")
  expect tab.count(css(".cable")) == 3 and tab.count(css(".plug[aria-pressed=true]")) == 0
}

test "wires are laid and unplugged by clicks, or by the keyboard" {
  set_time_limit(120s)
  tab = open_game()
  lay_wire(tab, "Slant", "Stripes Slant")
  tab.press_in("From Grain", "enter")
  tab.press_in("To Stripes Size", "enter")
  expect inputs_of(tab, "Stripes") == ["Size Grain", "Slant Slant"]
  tab.click("From Streaks")
  tab.click("To Stripes Slant")
  tab.click("To Stripes Size")
  expect inputs_of(tab, "Stripes") == ["Size 24", "Slant Streaks"]
}

test "on a phone, a wire is picked up, carried across the scrolling board, and put down" {
  set_time_limit(120s)
  tab = open_game()
  tab.resize(390, 1200)
  expect not tab.overflows_horizontally(css("html"))
  tab.tap("From Redness")
  tab.finger_down(css(".board"), 340.0, 200.0)
  tab.finger_move(css(".board"), 200.0, 200.0)
  tab.finger_up()
  tab.tap("To Red Amount")
  expect inputs_of(tab, "Red") == ["Amount Redness"]
}

test "a wire's end can be moved to another input, or pulled out" {
  set_time_limit(120s)
  tab = open_game()
  tab.drag("To Brown Amount", "To Red Amount")
  expect inputs_of(tab, "Red") == ["Amount Stripes"] and inputs_of(tab, "Brown") == ["Amount 0"]
  carry(tab, :middle("To Red Amount"), on_board(500.0, 150.0))
  expect inputs_of(tab, "Red") == ["Amount 45"]
}

test "a wire that's put back, or laid again, leaves nothing to undo" {
  set_time_limit(120s)
  tab = open_game()
  hold(tab, :middle("To Yellow Amount"), on_board(500.0, 150.0))
  expect inputs_of(tab, "Yellow") == ["Amount 0"]
  tab.hover("To Yellow Amount")
  tab.pointer_up()
  lay_wire(tab, "Yellowness", "Yellow Amount")
  expect inputs_of(tab, "Yellow") == ["Amount Yellowness"] and tab.is_disabled("Undo")
}

test "a gesture that's abandoned changes nothing" {
  set_time_limit(120s)
  tab = open_game()
  hold(tab, :middle("From Grain"), on_board(500.0, 150.0))
  expect tab.count(css(".loose .cable")) == 1
  tab.pointer_up()

  hold(tab, :middle("To Brown Amount"), on_board(500.0, 150.0))
  tab.press("escape")
  tab.pointer_up()

  tab.finger_down("To Brown Amount", 13.0, 13.0)
  tab.finger_move(css(".board"), 500.0, 150.0)
  tab.cancel_touch()
  expect inputs_of(tab, "Brown") == ["Amount Stripes"]
  expect tab.is_disabled("Undo") and tab.count(css(".loose .cable")) == 0
}

test "a click on bare board drops a wire that was picked up by a click" {
  set_time_limit(120s)
  tab = open_game()
  tab.click("From Grain")
  expect tab.count(css(".plug[aria-pressed=true]")) == 1
  carry(tab, on_board(500.0, 150.0), on_board(500.0, 150.0))
  expect tab.count(css(".plug[aria-pressed=true]")) == 0 and tab.is_disabled("Undo")
}

test "a wire is dropped when its block is removed" {
  set_time_limit(120s)
  tab = open_game()
  tab.click("From Stripes")
  tab.click("Remove Stripes")
  tab.click("Add Blur")
  tab.click("To Red Amount")
  expect inputs_of(tab, "Red") == ["Amount 45"]
}

test "a wire that would close a loop is refused, and leaves nothing to undo" {
  set_time_limit(120s)
  tab = open_game()
  tab.click("Add Blur")
  lay_wire(tab, "Grain", "Stripes Size")
  lay_wire(tab, "Stripes", "Blur In")
  lay_wire(tab, "Blur", "Red Amount")
  before = tab.texts(css(".socket"))
  lay_wire(tab, "Blur", "Stripes Size")
  expect tab.is_visible("That wire would make Stripes feed itself, so nothing was changed.")
  expect tab.texts(css(".socket")) == before

  // A wire that's moved into a loop goes back to where it was.
  tab.drag("To Red Amount", "To Blur Radius")
  expect tab.is_visible("That wire would make Blur feed itself, so nothing was changed.")
  expect tab.texts(css(".socket")) == before
  tab.press("ctrl+z")
  expect inputs_of(tab, "Red") == ["Amount 45"]
}

test "a wire that's moved into a long loop changes neither the saved design nor what Redo does" {
  set_time_limit(120s)
  tab = open_game()
  tab.click("Add Blur")
  lay_wire(tab, "Grain", "Stripes Size")
  lay_wire(tab, "Stripes", "Blur In")
  lay_wire(tab, "Blur", "Red Amount")
  lay_wire(tab, "Darkness", "Brown Amount")
  tab.click("Undo")
  (sockets, saved) = (tab.texts(css(".socket")), saved_design(tab))
  tab.drag("To Red Amount", "To Stripes Size")
  expect tab.is_visible("That wire would make Stripes feed itself, so nothing was changed.")
  expect tab.texts(css(".socket")) == sockets and tab.count(css(".cable")) == 5
  expect saved_design(tab) == saved
  tab.click("Redo")
  expect inputs_of(tab, "Brown") == ["Amount Darkness"]
}

// Slipping a block into a wire.

fn dunes_with_invert() -> BrowserTab {
  tab = open_example("Dunes")
  tab.click("Add Invert")
  tab
}

test "a block is slipped in by a drag, as one step that's saved" {
  set_time_limit(120s)
  tab = open_example("Sand flats")
  go_to(tab, "Dunes")
  tab.click("Add Blur")
  (before, cards) = (saved_design(tab), tab.bounding_boxes(css(".node")))
  slip_in(tab, "Blur", "Brown Amount")
  after = saved_design(tab)
  expect inputs_of(tab, "Brown") == ["Amount Blur"]
  expect inputs_of(tab, "Blur") == ["In Darkness", "Radius 50"]
  expect tab.bounding_boxes(css(".node")) == cards
  tab.click("Undo")
  expect inputs_of(tab, "Brown") == ["Amount Darkness"]
  expect inputs_of(tab, "Blur") == ["In 50", "Radius 50"] and saved_design(tab) == before
  tab.click("Redo")
  expect saved_design(tab) == after
  tab.type("Blur Radius", "91")
  run_trial(tab)
  expect average_of(tab) == "52.9"
  tab.reload()
  expect inputs_of(tab, "Brown") == ["Amount Blur"]
  expect inputs_of(tab, "Blur") == ["In Darkness", "Radius 91"]
}

test "a block is slipped in by Enter, and an example that's built that way isn't kept" {
  set_time_limit(120s)
  tab = open_example("Sand flats")
  go_to(tab, "Ripples")
  for step in ["Add Stripes", "Add Overlay"] { tab.click(step) }
  tab.press_in("From Overlay", "enter")
  tab.press_in("To Brown Amount", "shift+enter")
  expect inputs_of(tab, "Brown") == ["Amount Overlay"]
  expect inputs_of(tab, "Overlay") == ["Base Darkness", "Pattern 50", "Depth 50"]
  lay_wire(tab, "Stripes", "Overlay Pattern")
  lay_wire(tab, "Contrast", "Overlay Depth")
  lay_wire(tab, "Grain", "Stripes Size")
  lay_wire(tab, "Slant", "Stripes Slant")
  run_trial(tab)
  expect average_of(tab) == "42.9" and tab.is_visible("No best yet.")
  expect tab.texts(css(".comparison")) == ["A design from Show me is never kept as a best."]
}

test "a block is slipped into another's input by two clicks, which puts the grid out of date" {
  set_time_limit(120s)
  tab = open_example("Red crust")
  run_trial(tab)
  tab.click("Add Blur")
  tab.click("From Blur")
  tab.key_down("shift")
  tab.click("To Overlay Pattern")
  tab.key_up("shift")
  expect inputs_of(tab, "Overlay") == ["Base Redness", "Pattern Blur", "Depth Contrast"]
  expect inputs_of(tab, "Blur") == ["In Threshold", "Radius 50"] and tab.is_visible("Out of date")
  tab.type("Blur Radius", "15")
  run_trial(tab)
  expect tab.texts(css(".bands li"))
    == ["16 under 60%", "15 under 80%", "1 under 100%", "0 at 100% or more"]
  expect tab.texts(css(".standing p"))[1] == "Best 60.6, with 0 at 100% or more. Beats par."
}

test "a wire that's let go on a card, clear of its plugs, is slipped in or refused just the same" {
  set_time_limit(120s)
  tab = dunes_with_invert()
  carry(tab, :middle("From Invert"), :middle(role(:img, "Signal of Brown")), with_shift: true)
  expect inputs_of(tab, "Brown") == ["Amount Invert"] and inputs_of(tab, "Invert") == ["In Blur"]
  carry(tab, :middle("From Invert"), :middle("Move Blur"))
  expect tab.is_visible("That wire would make Blur feed itself, so nothing was changed.")
  expect inputs_of(tab, "Blur") == ["In Darkness", "Radius 90"]
}

test "a slip replaces the wire at the block's first input, and Undo returns both" {
  set_time_limit(120s)
  tab = open_example("Dunes")
  slip_in(tab, "Blur", "Red Amount")
  expect inputs_of(tab, "Blur") == ["In Redness", "Radius 90"]
  expect inputs_of(tab, "Red") == ["Amount Blur"] and inputs_of(tab, "Brown") == ["Amount Blur"]
  tab.click("Undo")
  expect inputs_of(tab, "Blur") == ["In Darkness", "Radius 90"]
  expect inputs_of(tab, "Red") == ["Amount Redness"]
}

test "on a full board, a block is slipped into a wire from the source that it already has" {
  set_time_limit(120s)
  tab = open_example("The reef")
  slip_in(tab, "Blur", "Mix 4 A")
  expect inputs_of(tab, "Mix 4")[0] == "A Blur" and inputs_of(tab, "Blur")[0] == "In Redness"
  expect inputs_of(tab, "Threshold")[0] == "In Blur" and tab.count(css(".cable")) == 24
}

test "a slip calls off a trial or a dive, closes a replay, and keeps the knob that it covers" {
  set_time_limit(240s)
  tab = dunes_with_invert()
  tab.type("Invert In", "20")
  tab.click("Run trial")
  wait(25ms)
  slip_in(tab, "Invert", "Yellow Amount")
  expect tab.is_visible("The trial was called off, since the design changed.")
  wait(100ms)
  expect average_of(tab) is none and inputs_of(tab, "Invert") == ["In Yellowness"]
  tab.click("To Invert In")
  expect inputs_of(tab, "Invert") == ["In 20"]

  for _ in 0..2 { tab.click("Undo") }
  dive_to_the_end(tab)
  expect tab.is_visible("Practice here")
  slip_in(tab, "Invert", "Yellow Amount")
  expect not tab.is_visible("Practice here") and inputs_of(tab, "Invert") == ["In Yellowness"]

  tab.click("Undo")
  tab.click("Face the shark")
  slip_in(tab, "Invert", "Yellow Amount")
  expect tab.is_visible("The dive was called off, since the design changed.")
}

test "only a new wire from a block, put down with Shift on a wired input, is a slip" {
  set_time_limit(240s)
  tab = dunes_with_invert()
  match each(0..6) {
    0 => {
      lay_wire(tab, "Invert", "Red Amount")
      expect inputs_of(tab, "Red") == ["Amount Invert"]
    }
    1 => {
      shift_drag(tab, "From Invert", "To Blur Radius")
      expect inputs_of(tab, "Blur") == ["In Darkness", "Radius Invert"]
    }
    2 => {
      shift_drag(tab, "From Contrast", "To Red Amount")
      expect inputs_of(tab, "Red") == ["Amount Contrast"]
    }
    3 => {
      shift_drag(tab, "To Brown Amount", "To Red Amount")
      expect inputs_of(tab, "Red") == ["Amount Blur"] and inputs_of(tab, "Brown") == ["Amount 0"]
      expect inputs_of(tab, "Blur") == ["In Darkness", "Radius 90"]
    }
    4 => {
      // A wire can only be started at a wired input while another is being held.
      for plug in ["To Blur Radius", "To Red Amount"] { tab.press_in(plug, "enter") }
      tab.press_in("From Invert", "shift+enter")
      expect inputs_of(tab, "Red") == ["Amount Invert"]
    }
    else => {
      tab.press_in("From Invert", "shift+enter")
      tab.press_in("To Red Amount", "enter")
      expect inputs_of(tab, "Red") == ["Amount Invert"]
    }
  }

  expect inputs_of(tab, "Invert") == ["In 50"]
}

test "a slip that would close a loop changes neither the design nor what Undo and Redo do" {
  set_time_limit(120s)
  tab = open_example("Red crust")
  for step in ["Add Invert", "Undo"] { tab.click(step) }
  (sockets, saved) = (tab.texts(css(".socket")), saved_design(tab))

  // The Mottle feeds the Threshold, which feeds the Overlay's Pattern, and that feeds Red.
  for (block, into) in [
    ("Mottle", "Red Amount"),
    ("Threshold", "Overlay Pattern"),
    ("Overlay", "Mottle Size"),
  ] {
    slip_in(tab, block, into)
    expect tab.is_visible("That wire would make {block} feed itself, so nothing was changed.")
    expect tab.texts(css(".socket")) == sockets and saved_design(tab) == saved
    expect tab.is_enabled("Redo")
  }

  tab.click("Undo")
  expect inputs_of(tab, "Brown") == ["Amount Stripes"] and tab.is_disabled("Undo")
}

// Moving blocks.

test "a block follows the pointer, and its move is one step to undo" {
  set_time_limit(120s)
  tab = open_game()
  start = card_of(tab, "Stripes")
  hold(tab, on_board(680.0, 280.0), on_board(600.0, 200.0))
  point(tab, on_board(380.0, 180.0))
  tab.pointer_up()
  expect (card_of(tab, "Stripes").x, card_of(tab, "Stripes").y)
    == (start.x - 300.0, start.y - 100.0)
  tab.click("Undo")
  expect card_of(tab, "Stripes") == start and tab.is_disabled("Undo")
}

test "a block stays put if its drag is called off, or is too short to be one" {
  set_time_limit(120s)
  tab = open_game()
  (start, name) = (card_of(tab, "Stripes"), Aim.at("Move Stripes", 30.0, 10.0))
  hold(tab, name, :middle(css(".board")))
  expect card_of(tab, "Stripes") != start
  tab.press("escape")
  tab.pointer_up()
  expect card_of(tab, "Stripes") == start and tab.is_disabled("Undo")
  for (distance, moved) in [(3.0, 0.0), (7.0, 7.0)] {
    carry(tab, name, :at("Move Stripes", 30.0 + distance, 10.0))
    expect (card_of(tab, "Stripes").x, card_of(tab, "Stripes").y) == (start.x + moved, start.y)
  }
}

fn middle_of(tab: BrowserTab, target: Str) -> (F64, F64) {
  box = tab.bounding_box(target)
  (box.x + box.width / 2.0, box.y + box.height / 2.0)
}

// Moves the pointer to a point of the window, wherever the board is by now.
fn point_to(tab: BrowserTab, x: F64, y: F64) {
  board = tab.bounding_box(css(".board"))
  point(tab, on_board(x - board.x, y - board.y))
}

// Starts to drag the Blur by the middle of its name, and returns where the pointer then is.
fn hold_blur(tab: BrowserTab) -> (F64, F64) {
  tab.hover("Move Blur")
  (x, y) = middle_of(tab, "Move Blur")
  tab.pointer_down()
  point_to(tab, x + 20.0, y)
  (x + 20.0, y)
}

// A block is put at whole pixels of the board, which may itself be between two of the window's.
fn is_blur_at(tab: BrowserTab, x: F64, y: F64) -> Bool {
  middle = middle_of(tab, "Move Blur")
  (middle.0 - x).abs() <= 1.0 and (middle.1 - y).abs() <= 1.0
}

test "a dragged block is put down under the pointer after the page has scrolled" {
  set_time_limit(120s)
  tab = open_game()
  tab.resize(1280, 600)
  tab.click("Add Blur")
  (x, y) = hold_blur(tab)
  top = tab.bounding_box(css(".board")).y
  tab.scroll_by("Move Blur", 0.0, 120.0)
  expect tab.bounding_box(css(".board")).y == top - 120.0
  tab.pointer_up()
  expect is_blur_at(tab, x, y)
}

test "a dragged block is put down under the pointer after a trial has pushed the board down" {
  set_time_limit(120s)
  tab = open_game()
  tab.resize(820, 1180)
  for step in ["Add Blur", "Run trial"] { tab.click(step) }
  _ = hold_blur(tab)
  top = tab.bounding_box(css(".board")).y
  wait(100ms)
  frame = tab.bounding_box(css(".scroller"))
  expect frame.y > top + 100.0
  (x, y) = (frame.x + frame.width / 2.0, (frame.y + min(frame.y + frame.height, 1180.0)) / 2.0)
  point_to(tab, x, y)
  tab.pointer_up()
  expect is_blur_at(tab, x, y)
}

type Shift = page_scroll | board_scroll | new_size

// Moves the board by less than 100 pixels, while the pointer stays on the Blur's name.
fn shift_board(tab: BrowserTab, shift: Shift, amount: Int) {
  before = tab.bounding_box(css(".board"))
  match shift {
    :page_scroll => tab.scroll_by("Move Blur", 0.0, F64(amount))
    :board_scroll => tab.scroll_by("Move Blur", F64(amount), 0.0)
    :new_size => tab.resize(1100 + 2 * amount, 640)
  }

  expect tab.bounding_box(css(".board")) != before
}

test "however the board moves, a held block is under the pointer at its next move and when let go" {
  set_time_limit(240s)
  var rng = random.new(1)
  tab = open_game()
  tab.click("Add Blur")
  for shift in Shift.all {
    for next in ["move", "let go", "let go, never having moved"] {
      tab.resize(1100, 640)
      tab.scroll_by("Move Blur", -1000.0, -1000.0)
      move_block(tab, "Blur", 400.0, 100.0)
      tab.hover("Move Blur")
      var (x, y) = middle_of(tab, "Move Blur")
      tab.pointer_down()
      if next != "let go, never having moved" {
        (x, y) = (x + F64(10 + rng.below(40)), y - F64(rng.below(40)))
        point_to(tab, x, y)
      }

      shift_board(tab, shift, 30 + rng.below(40))
      if next == "move" {
        (x, y) = (x - F64(1 + rng.below(40)), y + F64(rng.below(20)))
        point_to(tab, x, y)
        expect (shift, is_blur_at(tab, x, y)) == (shift, true)
      }

      tab.pointer_up()
      expect (shift, next, is_blur_at(tab, x, y)) == (shift, next, true)
    }
  }
}
