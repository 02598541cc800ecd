// What the board draws. The gestures on it are tested in state/hand.tests.
import test_tabs { css }
import ../player { hold, inputs_of, lay_wire, on_board, open_example, open_game, saved_design }

with test_tabs

test "a wire is drawn from the middle of one plug to the middle of the other" {
  set_time_limit(120s)
  tab = open_game()
  tab.click("Clear")
  lay_wire(tab, "Streaks", "Red Amount")
  board = tab.bounding_box(css(".board"))
  ends = ["From Streaks", "To Red Amount"].map(plug => {
    box = tab.bounding_box(plug)
    "{(box.x + 13.0 - board.x).to_fixed(0)} {(box.y + 13.0 - board.y).to_fixed(0)}"
  })

  path = tab.attribute(css(".cable"), "d") else ""
  expect path.starts_with("M {ends[0]} ") and path.ends_with(" {ends[1]}")
}

test "each of the reef's sources has a color of its own, for its wires and their plugs" {
  set_time_limit(120s)
  tab = open_example("The reef")
  colors = List.filled_by(24, i => tab.attribute(css("g:nth-of-type({i + 1}) > .cable"), "stroke"))
  expect tab.count(css(".cable")) == 24 and Set.of(colors).size == 19
  for plug in ["From Redness", "To Blur In", "To Mix 4 A"] {
    expect (tab.attribute(plug, "style") else "").contains("color: rgb(242, 105, 92)")
  }
}

test "pointing at a node picks out its wires" {
  set_time_limit(120s)
  tab = open_game()
  lay_wire(tab, "Grain", "Stripes Size")
  tab.hover(css(".node[aria-label=Stripes]"))
  expect tab.count(css(".traced .cable")) == 2 and tab.count(css(".cable")) == 3
  tab.hover("Undo")
  expect tab.count(css(".traced .cable")) == 0
}

test "tabbing to a node picks out its wires" {
  set_time_limit(120s)
  tab = open_game()
  tab.focus("From Stripes")
  expect tab.count(css(".traced .cable")) == 1 and tab.count(css(".cable")) == 2
  tab.focus("Clear")
  expect tab.count(css(".traced .cable")) == 0
}

const hint = "Hold Shift on a wired input to slip this block in."

test "the hint about Shift shows only while a new wire from a block is held" {
  set_time_limit(120s)
  tab = open_example("Dunes")
  tab.click("Add Invert")
  saved = saved_design(tab)
  tab.click("From Invert")
  expect tab.is_visible(hint)
  tab.press("escape")
  expect not tab.is_visible(hint) and inputs_of(tab, "Invert") == ["In 50"]
  for plug in ["From Invert", "From Contrast", "To Invert In", "To Brown Amount"] {
    hold(tab, :middle(plug), on_board(300.0, 60.0))
    expect tab.count(css(".loose .cable")) == 1
    expect (plug, tab.is_visible(hint)) == (plug, plug == "From Invert")
    tab.press("escape")
    tab.pointer_up()
  }

  expect saved_design(tab) == saved
  tab.click("From Invert")
  tab.click("To Red Amount")
  expect not tab.is_visible(hint)
}

test "the hint is in view, and neither moves the board nor covers an example's blocks" {
  set_time_limit(120s)
  tab = open_example("The reef")
  for (width, height) in [(1366, 768), (390, 1600)] {
    tab.resize(width, height)
    tab.focus("From Spots")
    cards = tab.bounding_boxes(css(".node"))
    tab.press("enter")
    box = tab.bounding_box(css(".hint p"))
    expect box.x >= 0.0 and box.x + box.width <= F64(width)
    expect box.y >= 0.0 and box.y + box.height <= F64(height)
    expect tab.bounding_boxes(css(".node")) == cards and not cards.any(card => card.overlaps(box))
    tab.press("escape")
  }
}
