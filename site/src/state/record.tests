import json
import test_tabs { BrowserTab, css, wait }
import ../player { dive_to_the_end, go_to, open_example, open_game }
import ../rules/lessons

with test_tabs

test "stars are earned by finishing a dive, and outlast a worse dive and a reload" {
  set_time_limit(120s)
  tab = open_example("Dunes")
  tab.click("Face the shark")
  wait(1s)
  expect tab.texts(css(".habitat .stars")) == List.filled(6, "☆☆☆")
  tab.click("Skip")
  earned = tab.texts(css(".outcome .stars"))[0]
  tab.click("Clear")
  dive_to_the_end(tab)
  expect tab.has_text(css(".outcome"), "Spotted")
  tab.reload()
  expect earned.starts_with("★")
  expect tab.texts(css(".habitat .stars")) == ["☆☆☆", earned, "☆☆☆", "☆☆☆", "☆☆☆", "☆☆☆"]
}

// Starts a dive on the Dunes that's worth two stars. The shark's last look is at 14.8 seconds, and
// it has swum off at 16.
fn start_dunes_dive() -> BrowserTab {
  tab = open_example("Dunes")
  tab.click("Face the shark")
  tab
}

fn stars_won(tab: BrowserTab) -> List<Int> {
  tab.texts(css(".habitat .stars")).map(row => row.replace("☆", "").char_count())
}

test "stars aren't lost by going on to the next habitat while the shark swims off" {
  set_time_limit(120s)
  tab = start_dunes_dive()
  wait(15200ms)
  expect tab.texts(css(".pass b")) == ["44%", "68%", "46%", "60%"] and tab.is_visible("Skip")
  go_to(tab, "Ripples")
  expect stars_won(tab) == [0, 2, 0, 0, 0, 0]
}

test "at every frame, the stars are saved exactly if the last pass is on show" {
  set_time_limit(120s)
  tab = start_dunes_dive()
  for _ in 0..68 {
    wait(250ms)
    is_over = not tab.texts(css(".pass b")).has("–")
    expect (tab.stored(:local, "record") is not none) == is_over
    expect stars_won(tab) == [0, if is_over { 2 } else { 0 }, 0, 0, 0, 0]
  }

  expect tab.texts(css(".outcome")) == ["Safely across ★★☆"]
}

const called_off = "The dive was called off, since the design changed."

type Exit = habitat | new_block | undo | other_tab | reload

fn leave_by(tab: BrowserTab, exit: Exit) {
  match exit {
    :habitat => go_to(tab, "Ripples")
    :new_block => tab.click("Add Blur")
    :undo => tab.click("Undo")
    :other_tab => tab.store(:local, "design", json.encode(lessons.first_design()))
    :reload => tab.reload()
  }
}

test "however a dive is left, it counts from the shark's last look on, and not before" {
  set_time_limit(240s)
  exit = Exit.all[each(0..Exit.all.size)]
  (moment, is_over) = each((14s, false), (15200ms, true))
  tab = start_dunes_dive()
  wait(moment)
  leave_by(tab, exit)
  expect tab.is_visible("Face the shark")
  expect tab.is_visible(called_off) == (not is_over and exit is :new_block | :undo | :other_tab)
  wait(3s)
  expect stars_won(tab) == [0, if is_over { 2 } else { 0 }, 0, 0, 0, 0]
}

test "a dive that ended in a strike isn't called off either" {
  set_time_limit(120s)
  tab = open_game()
  tab.click("Face the shark")
  wait(3200ms)
  expect tab.count(css(".pass.over")) == 1 and tab.is_visible("Skip")
  tab.click("Add Blur")
  expect not tab.is_visible(called_off) and stars_won(tab) == [0, 0, 0, 0, 0, 0]
}
