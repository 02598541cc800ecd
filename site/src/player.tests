// Steps and questions that the page's tests share.
import test_tabs { BoundingBox, BrowserTab, css, open_blank_tab, wait }
import ./rules/body { Part, Place }
import ./rules/clues { Clue }
import ./rules/picture { Picture }
import ./rules/shark { Verdict }
import ./rules/silhouette
import ./rules/trial { station_at }

// Random numbers are the same on every run of a test, and give a tab's dives these seabeds in turn.
pub const dive_seeds = [
  888_730, 1_624_837, 1_861_295, 2_375_426, 3_297_500, 3_338_998, 4_114_162, 5_093_500, 5_733_472,
  6_087_845, 6_414_534, 6_537_390, 7_445_247,
]

// Opens the page, and waits for the octopus to crawl in and settle.
pub fn open_game(browser: Str = "tab") -> BrowserTab {
  tab = open_blank_tab(browser: browser)
  tab.set_frame_rate(4)
  tab.visit("/")
  wait(3s)
  tab
}

pub fn go_to(tab: BrowserTab, habitat: Str) { tab.click(css("[role=tab]", showing: habitat)) }

pub fn dive_to_the_end(tab: BrowserTab) {
  tab.click("Face the shark")
  tab.click("Skip")
}

pub fn lay_wire(tab: BrowserTab, from: Str, to: Str) { tab.drag("From {from}", "To {to}") }

// Where the pointer goes: to the middle of a target, or so far from its top left corner.
pub type Aim = middle(Text) | at(target: Text, x: F64, y: F64)

pub fn on_board(x: F64, y: F64) -> Aim { :at(css(".board"), x, y) }

pub fn point(tab: BrowserTab, aim: Aim) {
  match aim {
    :middle(target) => tab.hover(target)
    :at(target, x, y) => tab.point_at(target, x, y)
  }
}

// Presses and moves, and doesn't let go.
pub fn hold(tab: BrowserTab, from: Aim, to: Aim) {
  point(tab, from)
  tab.pointer_down()
  point(tab, to)
}

// Shift is only held for the moment of letting go.
pub fn carry(tab: BrowserTab, from: Aim, to: Aim, with_shift: Bool = false) {
  hold(tab, from, to)
  if with_shift { tab.key_down("shift") }
  tab.pointer_up()
  if with_shift { tab.key_up("shift") }
}

// Drags a block by its name until its corner is at this point of the board.
pub fn move_block(tab: BrowserTab, name: Str, x: F64, y: F64) {
  carry(tab, :at("Move {name}", 30.0, 10.0), on_board(x + 30.0, y + 10.0))
}

pub fn shift_drag(tab: BrowserTab, start: Str, end: Str) {
  carry(tab, :middle(start), :middle(end), with_shift: true)
}

pub fn slip_in(tab: BrowserTab, block: Str, into: Str) {
  shift_drag(tab, "From {block}", "To {into}")
}

// Each input of a node as it reads on the board, such as "Radius 50" or "In Darkness".
pub fn inputs_of(tab: BrowserTab, node: Str) -> List<Text> {
  tab.texts(css(".node[aria-label='{node}'] .socket"))
}

pub fn block_names(tab: BrowserTab) -> List<Text> {
  tab.texts(css(".node:not(.sense, .pigment) b"))
}

pub fn card_of(tab: BrowserTab, node: Str) -> BoundingBox {
  tab.bounding_box(css(".node[aria-label='{node}']"))
}

pub fn saved_design(tab: BrowserTab) -> Text {
  tab.stored(:local, "design") else panic("a design has been saved")
}

// How many of the window's pixels go to each pixel of the seabed's 768 by 256 picture.
pub fn canvas_scale(tab: BrowserTab) -> F64 { tab.bounding_box("The seabed").width / 768.0 }

// The color on the canvas at an exact point of the picture.
pub fn canvas_color(tab: BrowserTab, x: F64, y: F64) -> (Int, Int, Int) {
  scale = canvas_scale(tab)
  color = tab.color_at("The seabed", x * scale, y * scale)
  (color.r, color.g, color.b)
}

// The color on the canvas in the middle of one of the picture's pixels.
pub fn seabed_color(tab: BrowserTab, x: Int, y: Int) -> (Int, Int, Int) {
  canvas_color(tab, F64(x) + 0.5, F64(y) + 0.5)
}

// Stretching the picture blends each pixel a little with its neighbors.
pub fn is_about(a: (Int, Int, Int), b: (Int, Int, Int)) -> Bool {
  (a.0 - b.0).abs() <= 3 and (a.1 - b.1).abs() <= 3 and (a.2 - b.2).abs() <= 3
}

// The three meters as they should read.
pub fn meters_of(verdict: Verdict) -> List<Text> {
  Clue.all.map(clue => "{verdict.strength_of(clue)}%")
}

// Whether the canvas has this picture's colors at some points on the octopus and beside it.
// `marked` is a part that the replay has painted over.
pub fn shows(tab: BrowserTab, scene: Picture, place: Place, marked: Part? = none) -> Bool {
  for (dx, dy) in [(0, -34), (0, -30), (3, 7), (-28, 14), (28, 14), (0, 20), (-45, -40), (0, 62)] {
    if body.part_at(dx, dy) == marked { continue }
    (x, y) = (place.x + dx, place.y + dy)
    (red, green, blue) = canvas_color(tab, F64(x) + 0.75, F64(y) + 0.75)
    for (level, shift) in [(red, 16), (green, 8), (blue, 0)] {
      if (level - stretched(scene, x, y, shift)).abs() > 1 { return false }
    }
  }

  true
}

// One channel of a pixel's lower right quarter, once the picture is stretched to twice its size.
fn stretched(scene: Picture, x: Int, y: Int, shift: Int) -> Int {
  sixteenths = [(0, 0, 9), (1, 0, 3), (0, 1, 3), (1, 1, 1)]
  sixteenths.sum(((dx, dy, share)) => share * Int(u8.wrap(scene.at(x + dx, y + dy) >> shift))) / 16
}

// In a test, each of a trial's eight seabeds takes 10 ms.
pub fn run_trial(tab: BrowserTab) {
  tab.click("Run trial")
  wait(100ms)
}

pub fn open_example(habitat: Str) -> BrowserTab {
  tab = open_game()
  go_to(tab, habitat)
  tab.click("Show me")
  tab
}

// The reef example, less the wire to its Stripes' Slant. Its next dive is on `dive_seeds[1]`, where
// the shark misses it on passes 1, 2 and 4.
pub fn open_unslanted_reef() -> BrowserTab {
  tab = open_example("The reef")
  tab.click("To Stripes Slant")
  tab.click("New ground")
  tab
}

// The average of the grid that's on show, if there is one.
pub fn average_of(tab: BrowserTab) -> Text? { tab.texts(css(".average b")).first() }

pub fn reading_at(seabed: Int, place_number: Int) -> Text {
  css("#reading-{station_at(seabed, place_number)}")
}

pub table mark_color(clue: Clue) -> (Int, Int, Int) {
  :edge    => (0x5e, 0xe6, 0xff)
  :shade   => (0xff, 0xd1, 0x66)
  :texture => (0xf9, 0x9b, 0xff)
}

// The parts on whose outlines this color is drawn.
pub fn parts_marked_at(tab: BrowserTab, place: Place, color: (Int, Int, Int)) -> List<Part> {
  Part.all.filter(part => {
    outline = silhouette.regions[Int(part)].outline
    point = outline[outline.size / 2].outside
    is_about(seabed_color(tab, place.x + point.x, place.y + point.y), color)
  })
}

// Whether the canvas marks this verdict's strongest clue, and on no other part.
pub fn marks(tab: BrowserTab, verdict: Verdict) -> Bool {
  finding = verdict.strongest
  parts_marked_at(tab, verdict.place, mark_color(finding.sign.clue)) == [finding.part]
}
