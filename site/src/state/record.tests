import test_tabs { BrowserTab, css, wait }
import ../player { dive_to_the_end, go_to, open_game }

with test_tabs

test "stars are earned by finishing a dive, and outlast a worse dive and a reload" {
  set_time_limit(120s)
  tab = open_game()
  go_to(tab, "Dunes")
  tab.click("Show me")
  tab.click("Face the shark")
  wait(1s)
  expect tab.texts(css(".habitat .stars")) == List.filled(6, "☆☆☆")
  tab.click("Skip")
  earned = tab.texts(css(".outcome .stars"))[0]
  tab.click("Clear")
  dive_to_the_end(tab)
  expect tab.has_text(css(".outcome"), "Spotted")
  tab.reload()
  expect earned.starts_with("★")
  expect tab.texts(css(".habitat .stars")) == ["☆☆☆", earned, "☆☆☆", "☆☆☆", "☆☆☆", "☆☆☆"]
}

// Starts a dive on the Dunes that's worth two stars. The shark's last look is at 14.8 seconds, and
// it has swum off at 16.
fn start_dunes_dive() -> BrowserTab {
  tab = open_game()
  go_to(tab, "Dunes")
  tab.click("Show me")
  tab.click("Face the shark")
  tab
}

fn stars_won(tab: BrowserTab) -> List<Int> {
  tab.texts(css(".habitat .stars")).map(row => row.replace("☆", "").char_count())
}

test "stars aren't lost by going on to the next habitat while the shark swims off" {
  set_time_limit(120s)
  tab = start_dunes_dive()
  wait(15200ms)
  expect tab.texts(css(".pass b")) == ["44%", "68%", "46%", "60%"] and tab.is_visible("Skip")
  go_to(tab, "Ripples")
  expect stars_won(tab) == [0, 2, 0, 0, 0, 0]
}
