import test_tabs { BrowserTab, css, wait }
import ../player {
  average_of, dive_to_the_end, go_to, inputs_of, lay_wire, open_example, run_trial, saved_design,
  shift_drag, slip_in,
}

with test_tabs

fn dunes_with_invert() -> BrowserTab {
  tab = open_example("Dunes")
  tab.click("Add Invert")
  tab
}

test "a block is slipped in by a drag, as one step that's saved" {
  set_time_limit(120s)
  tab = open_example("Sand flats")
  go_to(tab, "Dunes")
  tab.click("Add Blur")
  (before, cards) = (saved_design(tab), tab.bounding_boxes(css(".node")))
  slip_in(tab, "Blur", "Brown Amount")
  after = saved_design(tab)
  expect inputs_of(tab, "Brown") == ["Amount Blur"]
  expect inputs_of(tab, "Blur") == ["In Darkness", "Radius 50"]
  expect tab.bounding_boxes(css(".node")) == cards
  tab.click("Undo")
  expect inputs_of(tab, "Brown") == ["Amount Darkness"]
  expect inputs_of(tab, "Blur") == ["In 50", "Radius 50"] and saved_design(tab) == before
  tab.click("Redo")
  expect saved_design(tab) == after
  tab.type("Blur Radius", "91")
  run_trial(tab)
  expect average_of(tab) == "52.9"
  tab.reload()
  expect inputs_of(tab, "Brown") == ["Amount Blur"]
  expect inputs_of(tab, "Blur") == ["In Darkness", "Radius 91"]
}

test "a block is slipped in by Enter, and an example that's built that way isn't kept" {
  set_time_limit(120s)
  tab = open_example("Sand flats")
  go_to(tab, "Ripples")
  for step in ["Add Stripes", "Add Overlay"] { tab.click(step) }
  tab.press_in("From Overlay", "enter")
  tab.press_in("To Brown Amount", "shift+enter")
  expect inputs_of(tab, "Brown") == ["Amount Overlay"]
  expect inputs_of(tab, "Overlay") == ["Base Darkness", "Pattern 50", "Depth 50"]
  lay_wire(tab, "Stripes", "Overlay Pattern")
  lay_wire(tab, "Contrast", "Overlay Depth")
  lay_wire(tab, "Grain", "Stripes Size")
  lay_wire(tab, "Slant", "Stripes Slant")
  run_trial(tab)
  expect average_of(tab) == "42.9" and tab.is_visible("No best yet.")
  expect tab.texts(css(".comparison")) == ["A design from Show me is never kept as a best."]
}

test "a block is slipped into another's input by two clicks, which puts the grid out of date" {
  set_time_limit(120s)
  tab = open_example("Red crust")
  run_trial(tab)
  tab.click("Add Blur")
  tab.click("From Blur")
  tab.key_down("shift")
  tab.click("To Overlay Pattern")
  tab.key_up("shift")
  expect inputs_of(tab, "Overlay") == ["Base Redness", "Pattern Blur", "Depth Contrast"]
  expect inputs_of(tab, "Blur") == ["In Threshold", "Radius 50"] and tab.is_visible("Out of date")
  tab.type("Blur Radius", "15")
  run_trial(tab)
  expect tab.texts(css(".bands li"))
    == ["16 under 60%", "15 under 80%", "1 under 100%", "0 at 100% or more"]
  expect tab.texts(css(".standing p"))[1] == "Best 60.6, with 0 at 100% or more. Beats par."
}

test "a slip replaces the wire at the block's first input, and Undo returns both" {
  set_time_limit(120s)
  tab = open_example("Dunes")
  slip_in(tab, "Blur", "Red Amount")
  expect inputs_of(tab, "Blur") == ["In Redness", "Radius 90"]
  expect inputs_of(tab, "Red") == ["Amount Blur"] and inputs_of(tab, "Brown") == ["Amount Blur"]
  tab.click("Undo")
  expect inputs_of(tab, "Blur") == ["In Darkness", "Radius 90"]
  expect inputs_of(tab, "Red") == ["Amount Redness"]
}

test "on a full board, a block is slipped into a wire from the source that it already has" {
  set_time_limit(120s)
  tab = open_example("The reef")
  slip_in(tab, "Blur", "Mix 4 A")
  expect inputs_of(tab, "Mix 4")[0] == "A Blur" and inputs_of(tab, "Blur")[0] == "In Redness"
  expect inputs_of(tab, "Threshold")[0] == "In Blur" and tab.count(css(".cable")) == 24
}

test "a slip calls off a trial or a dive, closes a replay, and keeps the knob that it covers" {
  set_time_limit(240s)
  tab = dunes_with_invert()
  tab.type("Invert In", "20")
  tab.click("Run trial")
  wait(25ms)
  slip_in(tab, "Invert", "Yellow Amount")
  expect tab.is_visible("The trial was called off, since the design changed.")
  wait(100ms)
  expect average_of(tab) is none and inputs_of(tab, "Invert") == ["In Yellowness"]
  tab.click("To Invert In")
  expect inputs_of(tab, "Invert") == ["In 20"]

  for _ in 0..2 { tab.click("Undo") }
  dive_to_the_end(tab)
  expect tab.is_visible("Practice here")
  slip_in(tab, "Invert", "Yellow Amount")
  expect not tab.is_visible("Practice here") and inputs_of(tab, "Invert") == ["In Yellowness"]

  tab.click("Undo")
  tab.click("Face the shark")
  slip_in(tab, "Invert", "Yellow Amount")
  expect tab.is_visible("The dive was called off, since the design changed.")
}

test "only a new wire from a block, put down with Shift on a wired input, is a slip" {
  set_time_limit(240s)
  tab = dunes_with_invert()
  match each(0..6) {
    0 => {
      lay_wire(tab, "Invert", "Red Amount")
      expect inputs_of(tab, "Red") == ["Amount Invert"]
    }
    1 => {
      shift_drag(tab, "From Invert", "To Blur Radius")
      expect inputs_of(tab, "Blur") == ["In Darkness", "Radius Invert"]
    }
    2 => {
      shift_drag(tab, "From Contrast", "To Red Amount")
      expect inputs_of(tab, "Red") == ["Amount Contrast"]
    }
    3 => {
      shift_drag(tab, "To Brown Amount", "To Red Amount")
      expect inputs_of(tab, "Red") == ["Amount Blur"] and inputs_of(tab, "Brown") == ["Amount 0"]
      expect inputs_of(tab, "Blur") == ["In Darkness", "Radius 90"]
    }
    4 => {
      // A wire can only be started at a wired input while another is being held.
      for plug in ["To Blur Radius", "To Red Amount"] { tab.press_in(plug, "enter") }
      tab.press_in("From Invert", "shift+enter")
      expect inputs_of(tab, "Red") == ["Amount Invert"]
    }
    else => {
      tab.press_in("From Invert", "shift+enter")
      tab.press_in("To Red Amount", "enter")
      expect inputs_of(tab, "Red") == ["Amount Invert"]
    }
  }

  expect inputs_of(tab, "Invert") == ["In 50"]
}

test "a slip that would close a loop changes neither the design nor what Undo and Redo do" {
  set_time_limit(120s)
  tab = open_example("Red crust")
  for step in ["Add Invert", "Undo"] { tab.click(step) }
  (sockets, saved) = (tab.texts(css(".socket")), saved_design(tab))

  // The Mottle feeds the Threshold, which feeds the Overlay's Pattern, and that feeds Red.
  for (block, into) in [
    ("Mottle", "Red Amount"),
    ("Threshold", "Overlay Pattern"),
    ("Overlay", "Mottle Size"),
  ] {
    slip_in(tab, block, into)
    expect tab.is_visible("That wire would make {block} feed itself, so nothing was changed.")
    expect tab.texts(css(".socket")) == sockets and saved_design(tab) == saved
    expect tab.is_enabled("Redo")
  }

  tab.click("Undo")
  expect inputs_of(tab, "Brown") == ["Amount Stripes"] and tab.is_disabled("Undo")
}
