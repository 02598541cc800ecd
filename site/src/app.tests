import test_tabs { css, open_tab, wait }

with test_tabs

test "each habitat has its own advice and its own ground" {
  tab = open_tab("/")
  expect tab.has_text(css(".advice"), "The sand changes color")
  sand = tab.color_at("The seabed", 700.0, 150.0)
  tab.click("Red crust")
  expect tab.has_text(css(".advice"), "These blotches are red")
  expect sand.a == 255 and tab.color_at("The seabed", 700.0, 150.0) != sand
}
