import test_tabs { BrowserTab, css }
import ../player {
  carry, hold, inputs_of, lay_wire, on_board, open_example, open_game, point, saved_design,
}

with test_tabs

test "following the first advice hides the octopus, whichever way the wires are dragged" {
  set_time_limit(120s)
  tab = open_game()
  expect tab.has_text(css(".finding"), "It would strike.")
  lay_wire(tab, "Darkness", "Brown Amount")
  tab.drag("To Red Amount", "From Redness")
  expect inputs_of(tab, "Red") == ["Amount Redness"]
  expect inputs_of(tab, "Brown") == ["Amount Darkness"]
  expect tab.has_text(css(".finding"), "It would swim on.")
  expect tab.count(css(".cable")) == 3 and tab.count(css(".plug[aria-pressed=true]")) == 0
}

test "a wire is drawn from the middle of one plug to the middle of the other" {
  set_time_limit(120s)
  tab = open_game()
  tab.click("Clear")
  lay_wire(tab, "Streaks", "Red Amount")
  board = tab.bounding_box(css(".board"))
  ends = ["From Streaks", "To Red Amount"].map(plug => {
    box = tab.bounding_box(plug)
    "{(box.x + 13.0 - board.x).to_fixed(0)} {(box.y + 13.0 - board.y).to_fixed(0)}"
  })

  path = tab.attribute(css(".cable"), "d") else ""
  expect path.starts_with("M {ends[0]} ") and path.ends_with(" {ends[1]}")
}

test "each of the reef's sources has a color of its own, for its wires and their plugs" {
  set_time_limit(120s)
  tab = open_example("The reef")
  colors = List.filled_by(24, i => tab.attribute(css("g:nth-of-type({i + 1}) > .cable"), "stroke"))
  expect tab.count(css(".cable")) == 24 and Set.of(colors).size == 19
  for plug in ["From Redness", "To Blur In", "To Mix 4 A"] {
    expect (tab.attribute(plug, "style") else "").contains("color: rgb(242, 105, 92)")
  }
}

test "wires are laid and unplugged by clicks, or by the keyboard" {
  set_time_limit(120s)
  tab = open_game()
  lay_wire(tab, "Slant", "Stripes Slant")
  tab.press_in("From Grain", "enter")
  tab.press_in("To Stripes Size", "enter")
  expect inputs_of(tab, "Stripes") == ["Size Grain", "Slant Slant"]
  tab.click("From Streaks")
  tab.click("To Stripes Slant")
  tab.click("To Stripes Size")
  expect inputs_of(tab, "Stripes") == ["Size 24", "Slant Streaks"]
}

test "a wire that would close a loop is refused, and leaves nothing to undo" {
  set_time_limit(120s)
  tab = open_game()
  tab.click("Add Blur")
  lay_wire(tab, "Grain", "Stripes Size")
  lay_wire(tab, "Stripes", "Blur In")
  lay_wire(tab, "Blur", "Red Amount")
  before = tab.texts(css(".socket"))
  lay_wire(tab, "Blur", "Stripes Size")
  expect tab.is_visible("That wire would make Stripes feed itself, so nothing was changed.")
  expect tab.texts(css(".socket")) == before

  // A wire that's moved into a loop goes back to where it was.
  tab.drag("To Red Amount", "To Blur Radius")
  expect tab.is_visible("That wire would make Blur feed itself, so nothing was changed.")
  expect tab.texts(css(".socket")) == before
  tab.press("ctrl+z")
  expect inputs_of(tab, "Red") == ["Amount 45"]
}

test "a wire that's moved into a long loop changes neither the saved design nor what Redo does" {
  set_time_limit(120s)
  tab = open_game()
  tab.click("Add Blur")
  lay_wire(tab, "Grain", "Stripes Size")
  lay_wire(tab, "Stripes", "Blur In")
  lay_wire(tab, "Blur", "Red Amount")
  lay_wire(tab, "Darkness", "Brown Amount")
  tab.click("Undo")
  (sockets, saved) = (tab.texts(css(".socket")), saved_design(tab))
  tab.drag("To Red Amount", "To Stripes Size")
  expect tab.is_visible("That wire would make Stripes feed itself, so nothing was changed.")
  expect tab.texts(css(".socket")) == sockets and tab.count(css(".cable")) == 5
  expect saved_design(tab) == saved
  tab.click("Redo")
  expect inputs_of(tab, "Brown") == ["Amount Darkness"]
}

test "a wire that's put back, or laid again, leaves nothing to undo" {
  set_time_limit(120s)
  tab = open_game()
  hold(tab, :middle("To Yellow Amount"), on_board(500.0, 150.0))
  expect inputs_of(tab, "Yellow") == ["Amount 0"]
  tab.hover("To Yellow Amount")
  tab.pointer_up()
  lay_wire(tab, "Yellowness", "Yellow Amount")
  expect inputs_of(tab, "Yellow") == ["Amount Yellowness"] and tab.is_disabled("Undo")
}

test "a wire's end can be moved to another input, or pulled out" {
  set_time_limit(120s)
  tab = open_game()
  tab.drag("To Brown Amount", "To Red Amount")
  expect inputs_of(tab, "Red") == ["Amount Stripes"] and inputs_of(tab, "Brown") == ["Amount 0"]
  carry(tab, :middle("To Red Amount"), on_board(500.0, 150.0))
  expect inputs_of(tab, "Red") == ["Amount 45"]
}

test "a gesture that's abandoned changes nothing" {
  set_time_limit(120s)
  tab = open_game()
  hold(tab, :middle("From Grain"), on_board(500.0, 150.0))
  expect tab.count(css(".loose .cable")) == 1
  tab.pointer_up()

  hold(tab, :middle("To Brown Amount"), on_board(500.0, 150.0))
  tab.press("escape")
  tab.pointer_up()

  tab.finger_down("To Brown Amount", 13.0, 13.0)
  tab.finger_move(css(".board"), 500.0, 150.0)
  tab.cancel_touch()
  expect inputs_of(tab, "Brown") == ["Amount Stripes"]
  expect tab.is_disabled("Undo") and tab.count(css(".loose .cable")) == 0
}

test "a wire is dropped when its block is removed" {
  set_time_limit(120s)
  tab = open_game()
  tab.click("From Stripes")
  tab.click("Remove Stripes")
  tab.click("Add Blur")
  tab.click("To Red Amount")
  expect inputs_of(tab, "Red") == ["Amount 45"]
}

test "a block follows the pointer, and its move is one step to undo" {
  set_time_limit(120s)
  tab = open_game()
  card = css(".node[aria-label=Stripes]")
  start = tab.bounding_box(card)
  hold(tab, on_board(680.0, 280.0), on_board(600.0, 200.0))
  point(tab, on_board(380.0, 180.0))
  tab.pointer_up()
  expect (tab.bounding_box(card).x, tab.bounding_box(card).y) == (start.x - 300.0, start.y - 100.0)
  tab.click("Undo")
  expect tab.bounding_box(card) == start and tab.is_disabled("Undo")
}

test "on a phone, a wire is picked up, carried across the scrolling board, and put down" {
  set_time_limit(120s)
  tab = open_game()
  tab.resize(390, 1200)
  expect not tab.overflows_horizontally(css("html"))
  tab.tap("From Redness")
  tab.finger_down(css(".board"), 340.0, 200.0)
  tab.finger_move(css(".board"), 200.0, 200.0)
  tab.finger_up()
  tab.tap("To Red Amount")
  expect inputs_of(tab, "Red") == ["Amount Redness"]
}

test "pointing at a node picks out its wires" {
  set_time_limit(120s)
  tab = open_game()
  lay_wire(tab, "Grain", "Stripes Size")
  tab.hover(css(".node[aria-label=Stripes]"))
  expect tab.count(css(".traced .cable")) == 2 and tab.count(css(".cable")) == 3
  tab.hover("Undo")
  expect tab.count(css(".traced .cable")) == 0
}

test "the arrow keys move a block, and stop it at the board's edge" {
  set_time_limit(120s)
  tab = open_game()
  card = css(".node[aria-label=Stripes]")
  start = tab.bounding_box(card)
  tab.focus("Move Stripes")
  for key in ["left", "left", "down", "down", "shift+up"] { tab.press(key) }
  expect (tab.bounding_box(card).x, tab.bounding_box(card).y) == (start.x - 32.0, start.y + 7.0)
}

test "tabbing to a node picks out its wires" {
  set_time_limit(120s)
  tab = open_game()
  tab.focus("From Stripes")
  expect tab.count(css(".traced .cable")) == 1 and tab.count(css(".cable")) == 2
  tab.focus("Clear")
  expect tab.count(css(".traced .cable")) == 0
}

const hint = "Hold Shift on a wired input to slip this block in."

test "the hint about Shift shows only while a new wire from a block is held" {
  set_time_limit(120s)
  tab = open_example("Dunes")
  tab.click("Add Invert")
  saved = saved_design(tab)
  tab.click("From Invert")
  expect tab.is_visible(hint)
  tab.press("escape")
  expect not tab.is_visible(hint) and inputs_of(tab, "Invert") == ["In 50"]
  for plug in ["From Invert", "From Contrast", "To Invert In", "To Brown Amount"] {
    hold(tab, :middle(plug), on_board(300.0, 60.0))
    expect tab.count(css(".loose .cable")) == 1
    expect (plug, tab.is_visible(hint)) == (plug, plug == "From Invert")
    tab.press("escape")
    tab.pointer_up()
  }

  expect saved_design(tab) == saved
  tab.click("From Invert")
  tab.click("To Red Amount")
  expect not tab.is_visible(hint)
}

test "the hint is in view, and neither moves the board nor covers an example's blocks" {
  set_time_limit(120s)
  tab = open_example("The reef")
  for (width, height) in [(1366, 768), (390, 1600)] {
    tab.resize(width, height)
    tab.focus("From Spots")
    cards = tab.bounding_boxes(css(".node"))
    tab.press("enter")
    box = tab.bounding_box(css(".hint p"))
    expect box.x >= 0.0 and box.x + box.width <= F64(width)
    expect box.y >= 0.0 and box.y + box.height <= F64(height)
    expect tab.bounding_boxes(css(".node")) == cards and not cards.any(card => card.overlaps(box))
    tab.press("escape")
  }
}
