import test_tabs { css, wait }
import ../player { dive_to_the_end, go_to, open_game }

with test_tabs

test "stars are earned by finishing a dive, and outlast a worse dive and a reload" {
  set_time_limit(120s)
  tab = open_game()
  go_to(tab, "Dunes")
  tab.click("Show me")
  tab.click("Face the shark")
  wait(1s)
  expect tab.texts(css(".habitat .stars")) == List.filled(6, "☆☆☆")
  tab.click("Skip")
  earned = tab.texts(css(".outcome .stars"))[0]
  tab.click("Clear")
  dive_to_the_end(tab)
  expect tab.has_text(css(".outcome"), "Spotted")
  tab.reload()
  expect earned.starts_with("★")
  expect tab.texts(css(".habitat .stars")) == ["☆☆☆", earned, "☆☆☆", "☆☆☆", "☆☆☆", "☆☆☆"]
}
