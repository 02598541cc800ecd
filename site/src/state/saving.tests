// Saving the design and the shelf, with other tabs open and with storage that's full.
import random
import test_tabs { BrowserTab, becomes_true, css }
import ../player {
  block_names, go_to, inputs_of, lay_wire, open_example, open_game, run_trial, saved_design,
  slip_in,
}
import ../rules/design { pigment_socket }

with test_tabs

const changed_elsewhere = "The design was changed in another tab. This is the newest, so try again."

test "the design outlasts a reload, unless someone has edited a loop into it" {
  set_time_limit(120s)
  tab = open_game()
  tab.click("Add Blur")
  lay_wire(tab, "Grain", "Blur In")
  tab.type("Blur Radius", "71")
  tab.reload()
  expect inputs_of(tab, "Blur") == ["In Grain", "Radius 71"]

  text = saved_design(tab)
  looped = text.replace(`{"node":11,"input":0},4]`, `{"node":11,"input":0},11]`)
  expect looped != text
  tab.store(:local, "design", looped)
  tab.reload()
  expect block_names(tab) == ["Stripes"]
}

test "a design that can't be read is set aside without a notice, and the bests are kept" {
  set_time_limit(120s)
  tab = open_example("Dunes")
  tab.type("Blur Radius", "91")
  run_trial(tab)
  tab.store(:local, "design", saved_design(tab).first_bytes(40))
  tab.reload()
  expect block_names(tab) == ["Stripes"] and inputs_of(tab, "Red") == ["Amount 45"]
  expect tab.count(css(".toasts [data-kind]")) == 0 and not tab.has_text(css("body"), not_saved)
  go_to(tab, "Dunes")
  expect tab.texts(css(".standing p"))[1] == "Best 52.9, with 0 at 100% or more. Beats par."
  tab.click("Load best")
  expect inputs_of(tab, "Blur") == ["In Darkness", "Radius 91"]
}

test "two tabs share one design, and neither can undo the other's work" {
  set_time_limit(120s)
  (first, second) = (open_game(), open_game())
  first.click("Add Blur")
  second.click("Add Mix")
  expect block_names(first) == ["Stripes", "Blur", "Mix"] and first.is_disabled("Undo")
}

test "the game can still be played when nothing can be saved" {
  set_time_limit(120s)
  tab = open_game()
  tab.set_storage_full(true)
  tab.click("Add Blur")
  tab.click("Add Mix")
  expect block_names(tab) == ["Stripes", "Blur", "Mix"]
}

test "a save that fails isn't taken for another tab's change" {
  set_time_limit(120s)
  tab = open_game()
  tab.click("Add Blur")
  tab.set_storage_full(true)
  for step in ["Add Mix", "Add Spots", "Undo"] { tab.click(step) }
  tab.set_storage_full(false)
  tab.click("Add Invert")
  expect not tab.is_visible(changed_elsewhere)
  tab.reload()
  expect block_names(tab) == ["Stripes", "Blur", "Mix", "Invert"]
}

test "a tab that missed another's work doesn't save over it" {
  set_time_limit(120s)
  tab = open_game()
  tab.click("Add Blur")
  theirs = saved_design(tab)
  tab.click("Undo")
  tab.store(:local, "design", theirs, is_heard: false)
  tab.click("Add Mix")
  expect block_names(tab) == ["Stripes", "Blur"]
  expect tab.is_visible(changed_elsewhere)
  tab.click("Add Mix")
  tab.reload()
  expect block_names(tab) == ["Stripes", "Blur", "Mix"]
}

// Each way in which the page changes the design.
const edits: List<Text> = [
  "Add Mix", "Remove Stripes", "To Brown Amount", "Undo", "Redo", "Clear", "Show me", "Bring back",
  "knob", "wire", "slip", "pull", "move", "nudge",
]

fn make_edit(tab: BrowserTab, name: Str) {
  match name {
    "knob" => tab.type("Red Amount", "90")
    "wire" => lay_wire(tab, "Grain", "Stripes Size")
    "slip" => slip_in(tab, "Stripes", "Yellow Amount")
    "pull" => tab.drag("To Brown Amount", "From Grain")
    "move" => tab.drag(css(".handle"), "To Yellow Amount")
    "nudge" => tab.press_in("Move Stripes", "left")
    else => tab.click(name)
  }
}

test "no edit of any kind replaces a design that the tab hasn't shown" {
  set_time_limit(240s)
  tab = open_game()
  (ours, theirs) =
    (json.encode(lessons.first_design()), json.encode(lessons.worked_example(:dunes)))

  // This leaves a design to bring back.
  for step in ["Add Spots", "Clear"] { tab.click(step) }
  for name in edits {
    // This leaves a step to undo, and another to redo.
    tab.store(:local, "design", ours)
    for _ in 0..2 { tab.press_in("Stripes Slant", "left") }
    tab.click("Undo")
    tab.store(:local, "design", theirs, is_heard: false)
    make_edit(tab, name)
    expect (name, saved_design(tab)) == (name, theirs)
    expect block_names(tab) == ["Blur"] and tab.is_disabled("Undo") and tab.is_disabled("Redo")

    // Toasts that piled up would cover the board.
    expect tab.is_visible(changed_elsewhere)
    expect becomes_true(60s, () => not tab.is_visible(changed_elsewhere))
  }
}

const not_saved = "Your changes couldn't be saved on this device."

// Chromium gives a site 5 MB of characters, for its keys and values together. Once the page has
// saved, a little over 100 of those are taken by something that `stored_keys` doesn't list.
const storage_size = 5 * 1024 * 1024 - 110

// Fills the storage until about this many characters are free. Unlike with `set_storage_full`, a
// save that takes no more room than that still works.
fn leave_room(tab: BrowserTab, room: Int) {
  tab.store(:local, "filler", "")
  used = tab.stored_keys(:local).sum(key => key.size + (tab.stored(:local, key)?.size else 0))
  tab.store(:local, "filler", "x".repeat(storage_size - used - room))
}

fn open_with_blur_and_mix() -> BrowserTab {
  tab = open_game()
  for step in ["Add Blur", "Add Mix"] { tab.click(step) }
  tab
}

const with_blur_and_mix: List<Text> = ["Stripes", "Blur", "Mix"]

test "saved wiring outlasts Clear and Show me when there's no room to keep a copy" {
  set_time_limit(120s)
  tab = open_with_blur_and_mix()
  leave_room(tab, 100)
  tab.click(each("Clear", "Show me"))
  expect block_names(tab) == [] and tab.has_text(css("body"), not_saved)
  tab.reload()
  expect block_names(tab) == with_blur_and_mix
}

test "saved wiring that Load best replaced while saves failed outlasts the edits that follow" {
  set_time_limit(120s)
  tab = open_game()
  run_trial(tab)
  for step in ["Add Blur", "Add Mix"] { tab.click(step) }
  tab.set_storage_full(true)
  tab.click("Load best")
  expect block_names(tab) == ["Stripes"]
  tab.set_storage_full(false)
  tab.click("Add Invert")
  tab.reload()
  expect block_names(tab) == ["Stripes", "Invert"] and tab.is_enabled("Bring back")
  tab.click("Bring back")
  expect block_names(tab) == with_blur_and_mix
}

test "Show me and Bring back work when nothing can be saved" {
  set_time_limit(120s)
  tab = open_with_blur_and_mix()
  tab.set_storage_full(true)
  tab.click("Show me")
  expect inputs_of(tab, "Red") == ["Amount Redness"]
  tab.click("Bring back")
  expect block_names(tab) == with_blur_and_mix
}

test "edits that couldn't be saved don't stop their wiring from being kept once there's room" {
  set_time_limit(120s)
  tab = open_with_blur_and_mix()
  tab.set_storage_full(true)
  for step in ["Add Spots", "Clear", "Add Invert"] { tab.click(step) }
  tab.set_storage_full(false)
  tab.click("Add Mottle")
  expect not tab.has_text(css("body"), not_saved) and not tab.is_visible(changed_elsewhere)
  tab.reload()
  expect block_names(tab) == ["Invert", "Mottle"]
  tab.click("Bring back")
  expect block_names(tab) == with_blur_and_mix + ["Spots"]
}

test "a knob's turn is undone and redone while saves fail, and the next turn saves everything" {
  set_time_limit(120s)
  tab = open_with_blur_and_mix()
  tab.set_storage_full(true)
  tab.click("Clear")
  tab.type("Red Amount", "70")
  tab.click("Undo")
  expect inputs_of(tab, "Red") == ["Amount 0"]
  tab.press("ctrl+shift+z")
  expect inputs_of(tab, "Red") == ["Amount 70"] and tab.has_text(css("body"), not_saved)
  tab.set_storage_full(false)
  tab.type("Red Amount", "71")
  expect not tab.has_text(css("body"), not_saved)
  tab.reload()
  expect block_names(tab) == [] and inputs_of(tab, "Red") == ["Amount 71"]
  tab.click("Bring back")
  expect block_names(tab) == with_blur_and_mix
}

test "saving goes on once there's room, and keeps what another tab has put away meanwhile" {
  set_time_limit(120s)
  tab = open_with_blur_and_mix()
  tab.set_storage_full(true)
  tab.click("Clear")
  tab.set_storage_full(false)
  other = open_game()
  for step in ["Remove Mix", "Clear"] { other.click(step) }
  tab.click("Bring back")
  tab.click("Remove Blur")
  other.reload()
  for names in ["Stripes Mix", "Stripes Blur Mix", "Stripes Blur"] {
    expect block_names(other).join(" ") == names
    other.click("Bring back")
  }
}

test "while saving has to wait, edits and Undo work, and another tab's work isn't missed" {
  set_time_limit(120s)
  tab = open_with_blur_and_mix()
  tab.set_storage_full(true)
  for step in ["Clear", "Add Invert", "Add Mottle", "Undo"] { tab.click(step) }
  expect block_names(tab) == ["Invert"] and not tab.is_visible(changed_elsewhere)
  tab.store(:local, "design", json.encode(lessons.worked_example(:dunes)), is_heard: false)
  tab.click("Add Mix")
  expect block_names(tab) == ["Blur"] and tab.is_visible(changed_elsewhere)
  tab.click("Bring back")
  expect block_names(tab) == with_blur_and_mix
}

// The settings of Red's knob in the designs that a reload would find, on the board or the shelf.
fn stored_reds(tab: BrowserTab) -> List<Int> {
  var designs = List<Design>()
  if tab.stored(:local, "shelf") is some(text) { designs = json.decode<StoredShelf>(text).designs }
  designs.push(json.decode<Design>(saved_design(tab)))
  designs.map(it => Int(it.knob(pigment_socket(:red))))
}

data StoredShelf { designs: List<Design> }
StoredShelf is json.Json

type Room = plenty | little | nothing

fn set_room(tab: BrowserTab, room: Room) {
  tab.set_storage_full(false)
  if room == :little { leave_room(tab, 100) } else { tab.store(:local, "filler", none) }
  tab.set_storage_full(room == :nothing)
}

const replacing: List<Text> = ["Clear", "Show me", "Load best", "Bring back"]
const afterward: List<Text> = replacing + ["Undo", "Redo", "Add Invert", "other tab", "reload"]

test "no saved wiring leaves the storage once it's been replaced, whichever saves fail" {
  set_time_limit(240s)
  var rng = random.new(each(0..3)), buttons = copy replacing, owed = List<Int>()
  rng.shuffle(edit buttons)
  tab = open_game()
  run_trial(tab)
  for step in ["Add Spots", "Clear"] { tab.click(step) }
  for round, button in buttons {
    // Red's knob tells the player's designs apart.
    set_room(tab, :plenty)
    tab.click("Clear")
    tab.type("Red Amount", "{round + 1}")
    owed.push(round + 1)

    for turn in 0..6 {
      if turn == 0 or rng.chance(0.4) {
        set_room(tab, Room.all[if turn == 0 { 1 + rng.below(2) } else { rng.below(3) }])
      }

      step = if turn == 0 { button } else { afterward[rng.below(afterward.size)] }
      match step {
        "reload" => tab.reload()
        "other tab" => save_shelf_again(tab)
        else => if tab.is_enabled(step) { tab.click(step) }
      }

      stored = stored_reds(tab)
      expect (button, step, owed.filter(red => not stored.has(red))) == (button, step, [])
    }
  }
}

// Has the page hear of another tab's save to the shelf, which knows nothing of this tab's failures.
fn save_shelf_again(tab: BrowserTab) {
  text = tab.stored(:local, "shelf") else return
  tab.store(:local, "shelf", if text.ends_with(" ") { text.trim() } else { text + " " })
}
