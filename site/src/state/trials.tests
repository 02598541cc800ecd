import json
import test_tabs { BrowserTab, css, wait }
import ../player { average_of, go_to, open_example, open_game, run_trial }
import ../rules/lessons
import ../rules/samples { dunes_with_radius, trial_of }

with test_tabs

fn start_radius_80(tab: BrowserTab) {
  tab.type("Blur Radius", "80")
  tab.click("Run trial")
  wait(25ms)
  expect tab.texts(css(".progress label")) == ["Seabed 3 of 8"]
}

type Exit = knob | stop | dive | reload | habitat | other_tab

test "a trial that's called off leaves nothing behind, and can be run again" {
  set_time_limit(240s)
  tab = open_example("Dunes")
  for exit in Exit.all {
    start_radius_80(tab)
    match exit {
      :knob => tab.type("Blur Radius", "91")
      :stop => tab.click("Stop")
      :dive => tab.click("Face the shark")
      :reload => tab.reload()
      :habitat => go_to(tab, "Ripples")
      :other_tab => tab.store(:local, "design", json.encode(lessons.worked_example(:dunes)))
    }

    expect not tab.is_visible("Stop")
    if exit == :knob {
      expect tab.is_visible("The trial was called off, since the design changed.")
    }

    wait(100ms)
    expect (exit, average_of(tab), tab.stored_keys(:local)) == (exit, none, ["design"])
    if exit == :dive { go_to(tab, "Ripples") }
    go_to(tab, "Dunes")
    expect average_of(tab) is none
  }

  start_radius_80(tab)
  wait(100ms)
  expect average_of(tab) == "64.5"
}

test "moving a block neither calls a trial off nor puts its grid out of date" {
  set_time_limit(120s)
  tab = open_example("Dunes")
  start_radius_80(tab)
  tab.press_in("Move Blur", "left")
  tab.click("New ground")
  wait(100ms)
  tab.press_in("Move Blur", "up")
  expect average_of(tab) == "64.5" and not tab.is_visible("Out of date")
  expect tab.is_visible("Best 64.5")
}

test "a grid outlasts edits and stopped trials, and shows only in its own habitat" {
  set_time_limit(120s)
  tab = open_example("Dunes")
  run_trial(tab)
  start_radius_80(tab)
  tab.click("Stop")
  wait(100ms)
  expect average_of(tab) == "53.4" and tab.is_visible("Out of date")
  tab.type("Blur Radius", "90")
  expect not tab.is_visible("Out of date")
  go_to(tab, "Red crust")
  expect average_of(tab) is none
  go_to(tab, "Dunes")
  expect average_of(tab) == "53.4"
}

test "two tabs share a best, even if their trials overlap" {
  set_time_limit(480s)
  (first, second) = (open_example("Dunes"), open_game())
  go_to(second, "Dunes")
  first.type("Blur Radius", "91")
  first.click("Run trial")
  wait(25ms)
  second.click("Run trial")
  wait(100ms)
  expect first.texts(css(".fate")) == ["It became this habitat's first best."]
  expect second.texts(css(".fate")) == ["It tied, so the old best stayed."]
  second.type("Blur Radius", "95")
  run_trial(second)
  expect second.texts(css(".fate")) == ["It didn't beat 52.9."]
  for tab in [first, second] {
    tab.reload()
    expect tab.is_visible("No best yet.")
    go_to(tab, "Dunes")
    expect tab.is_visible("Best 52.9")
  }
}

test "a tab that missed another's best doesn't save a worse one over it" {
  set_time_limit(120s)
  tab = open_example("Dunes")
  var theirs = Bests()
  _ = theirs.offer(trial_of(dunes_with_radius(91), :dunes))
  start_radius_80(tab)
  tab.store(:local, "bests", json.encode(theirs), is_heard: false)
  wait(100ms)
  expect tab.has_text(css(".fate"), "It didn't beat 52.9") and tab.is_visible("Best 52.9")
  expect tab.stored(:local, "bests") == json.encode(theirs)
}
