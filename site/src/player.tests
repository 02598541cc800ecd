// Steps and questions that the page's tests share.
import test_tabs { BrowserTab, css, open_blank_tab, wait }

// Opens the page, and waits for the octopus to crawl in and settle.
pub fn open_game() -> BrowserTab {
  tab = open_blank_tab()
  tab.set_frame_rate(4)
  tab.visit("/")
  wait(3s)
  tab
}

pub fn go_to(tab: BrowserTab, habitat: Str) { tab.click(css("[role=tab]", showing: habitat)) }

pub fn dive_to_the_end(tab: BrowserTab) {
  tab.click("Face the shark")
  tab.click("Skip")
}

pub fn lay_wire(tab: BrowserTab, from: Str, to: Str) { tab.drag("From {from}", "To {to}") }

// Each input of a node as it reads on the board, such as "Radius 50" or "In Darkness".
pub fn inputs_of(tab: BrowserTab, node: Str) -> List<Text> {
  tab.texts(css(".node[aria-label='{node}'] .socket"))
}

pub fn block_names(tab: BrowserTab) -> List<Text> {
  tab.texts(css(".node:not(.sense, .pigment) b"))
}

// The color on the canvas at a pixel of the 768 by 256 picture.
pub fn seabed_color(tab: BrowserTab, x: Int, y: Int) -> (Int, Int, Int) {
  scale = tab.bounding_box("The seabed").width / 768.0
  color = tab.color_at("The seabed", (F64(x) + 0.5) * scale, (F64(y) + 0.5) * scale)
  (color.r, color.g, color.b)
}

// Stretching the picture blends each pixel a little with its neighbors.
pub fn is_about(a: (Int, Int, Int), b: (Int, Int, Int)) -> Bool {
  (a.0 - b.0).abs() <= 3 and (a.1 - b.1).abs() <= 3 and (a.2 - b.2).abs() <= 3
}
