// Bring back, and the buttons whose wiring it brings back: Clear, Show me and Load best.
import json
import random
import test_tabs { BrowserTab, css }
import ../player {
  average_of, block_names, card_of, go_to, inputs_of, open_example, open_game, run_trial,
}
import ../rules/lessons

with test_tabs

test "wiring that Show me replaced can be brought back after a reload" {
  set_time_limit(120s)
  tab = open_game()
  tab.click("Add Blur")
  tab.click("Show me")
  tab.reload()
  expect block_names(tab) == [] and tab.is_disabled("Undo")
  tab.click("Bring back")
  expect block_names(tab) == ["Stripes", "Blur"]
}

test "whatever follows, each wiring of the player's that was replaced can be brought back" {
  set_time_limit(240s)
  tab = open_game()
  go_to(tab, "Dunes")
  var rng = random.new(each(1, 2)), made = List<Text>()

  // Red's knob tells the player's designs apart. Each is built on whatever the board has by then.
  for setting in ["11", "22", "33", "44"] {
    if inputs_of(tab, "Red") == ["Amount Redness"] { tab.click("To Red Amount") }
    tab.type("Red Amount", setting)
    made.push("Amount {setting}")
    tab.click(if rng.chance(0.5) { "Show me" } else { "Clear" })
    match rng.below(4) {
      0 => tab.reload()
      1 => tab.store(:local, "design", json.encode(lessons.first_design()))
      2 => tab.click("Show me")
      else => tab.click("Undo")
    }
  }

  tab.click("Clear")
  tab.reload()
  var found = List<Text>()
  for _ in 0..5 {
    tab.click("Bring back")
    found.append(inputs_of(tab, "Red"))
  }

  expect found == made.reversed() + ["Amount 44"]
}

test "Load best returns a design and its grid, and Undo or Bring back returns what it replaced" {
  set_time_limit(120s)
  tab = open_example("Dunes")
  expect tab.is_disabled("Load best")

  // This leaves another design on the shelf, and then the best one.
  for step in ["Add Mix", "Show me"] { tab.click(step) }
  tab.type("Blur Radius", "91")
  run_trial(tab)
  go_to(tab, "Red crust")
  tab.click("Show me")
  tab.type("Threshold Level", "40")
  run_trial(tab)
  tab.reload()
  go_to(tab, "Dunes")
  for way_back in ["Undo", "Bring back"] {
    for _ in 0..2 { tab.click("Load best") }
    expect inputs_of(tab, "Blur") == ["In Darkness", "Radius 91"]
    expect average_of(tab) == "52.9" and not tab.is_visible("Out of date")
    tab.click(way_back)
    expect inputs_of(tab, "Threshold") == ["In Mottle", "Level 40"]
      and tab.is_visible("Out of date")
  }

  go_to(tab, "Red crust")
  expect tab.is_visible("Best 63.1")
}

test "an example whose block was moved is kept to bring back, though never as a best" {
  set_time_limit(120s)
  tab = open_example("Dunes")
  tab.click("Clear")
  expect tab.is_disabled("Bring back")
  tab.click("Show me")
  start = card_of(tab, "Blur")
  tab.press_in("Move Blur", "left")
  run_trial(tab)
  expect average_of(tab) == "53.4"
  expect tab.texts(css(".fate")) == ["A design from Show me is never kept as a best."]
  for step in ["Clear", "Bring back"] { tab.click(step) }
  expect inputs_of(tab, "Blur") == ["In Darkness", "Radius 90"]
  expect (card_of(tab, "Blur").x, card_of(tab, "Blur").y) == (start.x - 16.0, start.y)
}

test "Load best replaces nothing if the best is on the board, unless a block has been moved" {
  set_time_limit(120s)
  tab = open_example("Dunes")
  tab.type("Blur Radius", "91")
  run_trial(tab)
  tab.reload()
  go_to(tab, "Dunes")
  tab.click("Load best")
  expect average_of(tab) == "52.9" and tab.count(css(".difference")) == 0
  expect tab.is_visible("This is the best trial that you loaded.")
  expect tab.is_disabled("Undo") and tab.is_disabled("Bring back")
  start = card_of(tab, "Blur")
  tab.press_in("Move Blur", "left")
  expect not tab.is_visible("Out of date")
  tab.click("Load best")
  expect card_of(tab, "Blur") == start
  tab.click("Bring back")
  expect (card_of(tab, "Blur").x, card_of(tab, "Blur").y) == (start.x - 16.0, start.y)
}

fn red_of(tab: BrowserTab) -> Text { inputs_of(tab, "Red")[0] }

// What Red reads after each press of Bring back.
fn reds_brought_back(tab: BrowserTab, presses: Int) -> List<Text> {
  var found = List<Text>()
  for _ in 0..presses {
    tab.click("Bring back")
    found.push(red_of(tab))
  }

  found
}

test "after Load best, Bring back starts with the newest wiring, and then reaches the rest" {
  set_time_limit(120s)
  (button, reloads) = each(("Show me", false), ("Clear", false), ("Show me", true))
  tab = open_game()
  tab.type("Red Amount", "11")
  tab.click("Clear")
  tab.type("Red Amount", "22")
  run_trial(tab)
  tab.click("Clear")
  tab.type("Red Amount", "33")
  tab.click(button)
  tab.click("Load best")
  if reloads { tab.reload() }
  expect red_of(tab) == "Amount 22"
  found = reds_brought_back(tab, 3)
  expect found[0] == "Amount 33" and found[1..].sorted() == ["Amount 11", "Amount 22"]
}

// Red's knob tells the player's designs apart, and no ready-made one has it at these.
const own_reds: List<Text> = ["Amount 11", "Amount 22", "Amount 33", "Amount 44", "Amount 55"]

// `shelved` has the player's wirings that the buttons have replaced, with the latest last.
fn replace_by(tab: BrowserTab, button: Str, edit shelved: List<Text>) {
  outgoing = red_of(tab)
  tab.click(button)
  if red_of(tab) == outgoing or not own_reds.has(outgoing) { return }
  shelved.retain(red => red != outgoing)
  shelved.push(outgoing)
}

test "whatever came before Load best, Bring back starts with the newest wiring and misses none" {
  set_time_limit(240s)
  var rng = random.new(each(0..3)), shelved = List<Text>()
  tab = open_game()

  // Two habitats get a best, which is on the shelf among other wirings.
  habitats = ["Sand flats", "Dunes"]
  for (setting, habitat) in [("11", ""), ("22", "Sand flats"), ("33", "Dunes"), ("44", "")] {
    tab.type("Red Amount", setting)
    if habitat != "" {
      go_to(tab, habitat)
      run_trial(tab)
    }

    replace_by(tab, "Clear", edit shelved)
  }

  var leads: List<Text> = ["Clear", "Show me", "own wiring", "Bring back", "another best", "undone"]
  rng.shuffle(edit leads)
  for lead in leads {
    (here, there) = if rng.chance(0.5) { (0, 1) } else { (1, 0) }
    go_to(tab, habitats[there])
    match lead {
      "own wiring" => {
        replace_by(tab, "Clear", edit shelved)
        tab.type("Red Amount", "55")
      }
      "Bring back" => for _ in shelved {
        if red_of(tab) != own_reds[1 + here] { tab.click("Bring back") }
      }
      "another best" => replace_by(tab, "Load best", edit shelved)
      "undone" => {
        for button in ["Clear", "Load best"] { replace_by(tab, button, edit shelved) }
        tab.click("Undo")
      }
      else => replace_by(tab, lead, edit shelved)
    }

    go_to(tab, habitats[here])
    replace_by(tab, "Load best", edit shelved)
    loaded = red_of(tab)
    if rng.chance(0.3) { tab.reload() }
    found = reds_brought_back(tab, shelved.size)
    expect (lead, some(found[0])) == (lead, shelved.last_where(red => red != loaded))
    expect (lead, found.sorted()) == (lead, shelved.sorted())
  }
}
