import json
import random
import test_tabs { BrowserTab, css, wait }
import ../player { average_of, go_to, inputs_of, open_example, open_game, run_trial }
import ../rules/lessons
import ../rules/samples { dunes_with_radius, trial_of }

with test_tabs

fn start_radius_80(tab: BrowserTab) {
  tab.type("Blur Radius", "80")
  tab.click("Run trial")
  wait(25ms)
  expect tab.texts(css(".progress label")) == ["Seabed 3 of 8"]
}

type Exit = knob | stop | dive | reload | habitat | other_tab

test "a trial that's called off leaves nothing behind, and can be run again" {
  set_time_limit(240s)
  tab = open_example("Dunes")
  for exit in Exit.all {
    start_radius_80(tab)
    match exit {
      :knob => tab.type("Blur Radius", "91")
      :stop => tab.click("Stop")
      :dive => tab.click("Face the shark")
      :reload => tab.reload()
      :habitat => go_to(tab, "Ripples")
      :other_tab => tab.store(:local, "design", json.encode(lessons.worked_example(:dunes)))
    }

    expect not tab.is_visible("Stop")
    if exit == :knob {
      expect tab.is_visible("The trial was called off, since the design changed.")
    }

    wait(100ms)
    expect (exit, average_of(tab), tab.stored_keys(:local)) == (exit, none, ["design"])
    if exit == :dive { go_to(tab, "Ripples") }
    go_to(tab, "Dunes")
    expect average_of(tab) is none
  }

  start_radius_80(tab)
  wait(100ms)
  expect average_of(tab) == "64.5"
}

test "moving a block neither calls a trial off nor puts its grid out of date" {
  set_time_limit(120s)
  tab = open_example("Dunes")
  start_radius_80(tab)
  tab.press_in("Move Blur", "left")
  tab.click("New ground")
  wait(100ms)
  tab.press_in("Move Blur", "up")
  expect average_of(tab) == "64.5" and not tab.is_visible("Out of date")
  expect tab.is_visible("Best 64.5")
}

test "a grid outlasts edits and stopped trials, and shows only in its own habitat" {
  set_time_limit(120s)
  tab = open_example("Dunes")
  run_trial(tab)
  start_radius_80(tab)
  tab.click("Stop")
  wait(100ms)
  expect average_of(tab) == "53.4" and tab.is_visible("Out of date")
  tab.type("Blur Radius", "90")
  expect not tab.is_visible("Out of date")
  go_to(tab, "Red crust")
  expect average_of(tab) is none
  go_to(tab, "Dunes")
  expect average_of(tab) == "53.4"
}

test "two tabs share a best, even if their trials overlap" {
  set_time_limit(480s)
  (first, second) = (open_example("Dunes"), open_game())
  go_to(second, "Dunes")
  first.type("Blur Radius", "91")
  first.click("Run trial")
  wait(25ms)
  second.click("Run trial")
  wait(100ms)
  expect first.texts(css(".fate")) == ["It became this habitat's first best."]
  expect second.texts(css(".fate")) == ["It tied, so the old best stayed."]
  second.type("Blur Radius", "95")
  run_trial(second)
  expect second.texts(css(".fate")) == ["It didn't beat 52.9."]
  for tab in [first, second] {
    tab.reload()
    expect tab.is_visible("No best yet.")
    go_to(tab, "Dunes")
    expect tab.is_visible("Best 52.9")
  }
}

test "a tab that missed another's best doesn't save a worse one over it" {
  set_time_limit(120s)
  tab = open_example("Dunes")
  var theirs = Bests()
  _ = theirs.offer(trial_of(dunes_with_radius(91), :dunes))
  start_radius_80(tab)
  tab.store(:local, "bests", json.encode(theirs), is_heard: false)
  wait(100ms)
  expect tab.has_text(css(".fate"), "It didn't beat 52.9") and tab.is_visible("Best 52.9")
  expect tab.stored(:local, "bests") == json.encode(theirs)
}

test "Load best returns a design and its grid, and Undo or Bring back returns what it replaced" {
  set_time_limit(120s)
  tab = open_example("Dunes")
  expect tab.is_disabled("Load best")

  // This leaves another design on the shelf, and then the best one.
  for step in ["Add Mix", "Show me"] { tab.click(step) }
  tab.type("Blur Radius", "91")
  run_trial(tab)
  go_to(tab, "Red crust")
  tab.click("Show me")
  tab.type("Threshold Level", "40")
  run_trial(tab)
  tab.reload()
  go_to(tab, "Dunes")
  for way_back in ["Undo", "Bring back"] {
    for _ in 0..2 { tab.click("Load best") }
    expect inputs_of(tab, "Blur") == ["In Darkness", "Radius 91"]
    expect average_of(tab) == "52.9" and not tab.is_visible("Out of date")
    tab.click(way_back)
    expect inputs_of(tab, "Threshold") == ["In Mottle", "Level 40"]
      and tab.is_visible("Out of date")
  }

  go_to(tab, "Red crust")
  expect tab.is_visible("Best 63.1")
}

fn red_of(tab: BrowserTab) -> Text { inputs_of(tab, "Red")[0] }

// What Red reads after each press.
fn bring_back(tab: BrowserTab, presses: Int) -> List<Text> {
  var found = List<Text>()
  for _ in 0..presses {
    tab.click("Bring back")
    found.push(red_of(tab))
  }

  found
}

test "after Load best, Bring back starts with the newest wiring, and then reaches the rest" {
  set_time_limit(120s)
  (button, reloads) = each(("Show me", false), ("Clear", false), ("Show me", true))
  tab = open_game()
  tab.type("Red Amount", "11")
  tab.click("Clear")
  tab.type("Red Amount", "22")
  run_trial(tab)
  tab.click("Clear")
  tab.type("Red Amount", "33")
  tab.click(button)
  tab.click("Load best")
  if reloads { tab.reload() }
  expect red_of(tab) == "Amount 22"
  found = bring_back(tab, 3)
  expect found[0] == "Amount 33" and found[1..].sorted() == ["Amount 11", "Amount 22"]
}

// Red's knob tells the player's designs apart, and no ready-made one has it at these.
const own_reds: List<Text> = ["Amount 11", "Amount 22", "Amount 33", "Amount 44", "Amount 55"]

// `replaced` has the player's wirings that the buttons have replaced, with the latest last.
fn replace_by(tab: BrowserTab, button: Str, edit replaced: List<Text>) {
  outgoing = red_of(tab)
  tab.click(button)
  if red_of(tab) == outgoing or not own_reds.has(outgoing) { return }
  replaced.retain(red => red != outgoing)
  replaced.push(outgoing)
}

test "whatever came before Load best, Bring back starts with the newest wiring and misses none" {
  set_time_limit(240s)
  var rng = random.new(each(0..3)), replaced = List<Text>()
  tab = open_game()

  // Two habitats get a best, which is on the shelf among other wirings.
  habitats = ["Sand flats", "Dunes"]
  for (setting, habitat) in [("11", ""), ("22", "Sand flats"), ("33", "Dunes"), ("44", "")] {
    tab.type("Red Amount", setting)
    if habitat != "" {
      go_to(tab, habitat)
      run_trial(tab)
    }

    replace_by(tab, "Clear", edit replaced)
  }

  var leads: List<Text> = ["Clear", "Show me", "own wiring", "Bring back", "another best", "undone"]
  rng.shuffle(edit leads)
  for lead in leads {
    (here, there) = if rng.chance(0.5) { (0, 1) } else { (1, 0) }
    go_to(tab, habitats[there])
    match lead {
      "own wiring" => {
        replace_by(tab, "Clear", edit replaced)
        tab.type("Red Amount", "55")
      }
      "Bring back" => for _ in replaced {
        if red_of(tab) != own_reds[1 + here] { tab.click("Bring back") }
      }
      "another best" => replace_by(tab, "Load best", edit replaced)
      "undone" => {
        for button in ["Clear", "Load best"] { replace_by(tab, button, edit replaced) }
        tab.click("Undo")
      }
      else => replace_by(tab, lead, edit replaced)
    }

    go_to(tab, habitats[here])
    replace_by(tab, "Load best", edit replaced)
    loaded = red_of(tab)
    if rng.chance(0.3) { tab.reload() }
    found = bring_back(tab, replaced.size)
    expect (lead, some(found[0])) == (lead, replaced.last_where(red => red != loaded))
    expect (lead, found.sorted()) == (lead, replaced.sorted())
  }
}
