// Where a dragged wire lands, when blocks overlap or the board is covered or moves.
import json
import random
import test_tabs { BoundingBox, BrowserTab, css, role }
import ../player {
  card_of, carry, hold, inputs_of, lay_wire, move_block, on_board, open_example, open_game,
  saved_design,
}
import ../rules/design { Design, pigment_socket, sense_id }
import ../rules/layout
import ../rules/lessons
import ../rules/nodes { BlockKind }
import ../rules/wiring { node_count }

with test_tabs

fn open_with_wired_blur_and(block: Str) -> BrowserTab {
  tab = open_game()
  for step in ["Clear", "Add Blur", "Add {block}"] { tab.click(step) }
  lay_wire(tab, "Darkness", "Blur In")
  tab
}

test "a wire that's let go on the top block's plug doesn't go into the block beneath" {
  set_time_limit(120s)
  tab = open_with_wired_blur_and("Threshold")
  for name in ["Blur", "Threshold"] { move_block(tab, name, 1150.0, 370.0) }
  expect tab.bounding_box("To Blur In") == tab.bounding_box("To Threshold In")
  lay_wire(tab, "Redness", "Threshold In")
  expect inputs_of(tab, "Threshold")[0] == "In Redness"
  expect inputs_of(tab, "Blur")[0] == "In Darkness"
}

test "a wire that's let go where blocks overlap goes to the one that shows there" {
  set_time_limit(120s)
  tab = open_with_wired_blur_and("Invert")
  move_block(tab, "Blur", 640.0, 140.0)
  move_block(tab, "Invert", 600.0, 140.0)
  carry(tab, :middle("From Redness"), :at(role(:img, "Signal of Invert"), 27.0, 20.0))
  expect inputs_of(tab, "Invert") == ["In Redness"] and inputs_of(tab, "Blur")[0] == "In Darkness"
  carry(tab, :middle("From Contrast"), :at(role(:img, "Signal of Blur"), 48.0, 13.0))
  expect inputs_of(tab, "Invert") == ["In Redness"] and inputs_of(tab, "Blur")[0] == "In Contrast"
}

test "a wire that's let go on bare board jumps to a plug that's near, and to no other" {
  set_time_limit(120s)
  tab = open_game()
  for step in ["Clear", "Add Blur"] { tab.click(step) }
  for (distance, reads) in [(28.0, "In 50"), (20.0, "In Redness")] {
    carry(tab, :middle("From Redness"), :at("To Blur In", 13.0 - distance, 13.0))
    expect inputs_of(tab, "Blur")[0] == reads
  }
}

// The cards and the plugs as the browser has laid them out. Later ones are drawn over earlier ones,
// and every plug over every card. The board shows only within `frame`, and not behind `seabed`.
data Drawn {
  frame: BoundingBox,
  seabed: BoundingBox,
  cards: List<(NodeId, BoundingBox)>,
  plugs: List<DrawnPlug>,
}

data DrawnPlug { node: NodeId, plug: Plug, x: F64, y: F64 }

fn drawn_of(tab: BrowserTab, design: Design) -> Drawn {
  (cards, buttons) = (tab.bounding_boxes(css(".node")), tab.bounding_boxes(css(".plug")))
  (frame, seabed) = (tab.bounding_box(css(".scroller")), tab.bounding_box(css(".stage")))
  var drawn = Drawn { frame, seabed, cards: [], plugs: [] }
  for node in 0..node_count {
    if design.node(node) is none { continue }
    drawn.cards.push((node, cards[drawn.cards.size]))
    for plug in plugs.plugs_of(design, node) {
      box = buttons[drawn.plugs.size]
      drawn.plugs.push(DrawnPlug { node, plug, x: box.x + 13.0, y: box.y + 13.0 })
    }
  }

  drawn
}

fn covers(box: BoundingBox, x: F64, y: F64) -> Bool {
  box.x <= x < box.x + box.width and box.y <= y < box.y + box.height
}

fn DrawnPlug.distance(self, x: F64, y: F64) -> F64 { (@x - x).hypot(@y - y) }
fn DrawnPlug.takes(self, wants_input: Bool) -> Bool { (@plug is :input(_)) == wants_input }

// The README's rules for a wire that's let go at this point of the window.
fn Drawn.landing(self, wants_input: Bool, x: F64, y: F64) -> Plug? {
  if covers(@seabed, x, y) or not covers(@frame, x, y) { return none }
  card = @cards.last_where(((_, box)) => covers(box, x, y))?.0
  if @plugs.last_where(it => it.distance(x, y) < 13.0) is some(top) {
    if top.takes(wants_input) { return top.plug }
    if top.node > try card { return none }
  }

  choices = @plugs.filter(it => {
    it.takes(wants_input) and if card is none { it.distance(x, y) <= 26.0 } else { card == it.node }
  })

  choices.min_by(it => it.distance(x, y))?.plug
}

// Lets wires go round about the plugs of a design that has no wires, and checks where each lands.
fn try_drops(tab: BrowserTab, design: Design, edit rng: random.Rng, count: Int) {
  tab.store(:local, "design", json.encode(design))
  (drawn, board) = (drawn_of(tab, design), tab.bounding_box(css(".board")))
  targets = drawn.plugs.filter(it => design.blocks.has(it.node))
  for _ in 0..count {
    near = targets[rng.below(targets.size)]

    // Reaching for a pigment that's out of view would scroll the board.
    wants_input = drawn.frame.width < board.width or rng.chance(0.7)
    reach = if rng.chance(0.5) { 12 } else { 50 }
    x = near.x + F64(rng.below(2 * reach) - reach)
    y = near.y + F64(rng.below(2 * reach) - reach)
    expected = drawn.landing(wants_input, x, y)

    // This leaves out the points whose answer depends on rounding, or on a card's round corner.
    around = [(-3.0, -3.0), (-3.0, 3.0), (3.0, -3.0), (3.0, 3.0)]
    if around.any(((dx, dy)) => drawn.landing(wants_input, x + dx, y + dy) != expected) { continue }

    start = if wants_input { "From Streaks" } else { "To Brown Amount" }
    carry(tab, :middle(start), on_board(x - board.x, y - board.y))
    wires: List<(Socket, NodeId)> = match expected {
      some(:input(socket)) => [(socket, sense_id(:streaks))]
      some(:output(from)) => [(pigment_socket(:brown), from)]
      none => []
    }

    laid = json.decode<Design>(saved_design(tab)).wiring.wires
    expect (x, y, laid.map((to, from) => (to, from))) == (x, y, wires)
    if expected is not none { tab.press("ctrl+z") }
  }
}

// Five blocks that overlap, with their corners within 200 by 90 pixels.
fn heap_of_blocks(edit rng: random.Rng) -> Design {
  var design = Design()
  for _ in 0..5 {
    kind = BlockKind.all[rng.below(BlockKind.all.size)]
    _ = design.add(kind, layout.position_near(300 + rng.below(200), 4 + rng.below(90)))
  }

  design
}

test "a wire goes to the plug or the block that shows where it's let go, however blocks are heaped" {
  set_time_limit(240s)
  var rng = random.new(each(0..2))
  tab = open_game()
  for _ in 0..3 { try_drops(tab, heap_of_blocks(edit rng), edit rng, 16) }
}

fn scroll_to_the_bottom(tab: BrowserTab) { tab.scroll_by("The seabed", 0.0, 2000.0) }

test "a wire that's let go on the seabed doesn't go into a block behind it" {
  set_time_limit(120s)
  tab = open_example("The reef")
  tab.resize(960, 620)
  scroll_to_the_bottom(tab)
  (seabed, blur) = (tab.bounding_box("The seabed"), card_of(tab, "Blur"))
  expect covers(blur, seabed.x + 500.0, seabed.y + 254.0)

  (sockets, saved) = (tab.texts(css(".socket")), saved_design(tab))
  carry(tab, :middle("From Slant"), :at("The seabed", 500.0, 254.0))
  expect tab.texts(css(".socket")) == sockets and saved_design(tab) == saved

  var unplugged = lessons.worked_example(:reef)
  overlay = unplugged.blocks.keys().first_where(id => unplugged.title(id) == "Overlay")
  unplugged.disconnect(Socket { node: overlay else panic("the reef has an Overlay"), input: 2 })
  carry(tab, :middle("To Overlay Depth"), :at("The seabed", 500.0, 254.0))
  expect inputs_of(tab, "Overlay")[2] == "Depth 50" and inputs_of(tab, "Blur")[0] == "In Redness"
  expect saved_design(tab) == json.encode(unplugged)
}

test "a wire lands only where the board shows, in a window where the seabed covers its top" {
  set_time_limit(240s)
  var rng = random.new(1)
  tab = open_game()
  tab.resize(960, 620)
  scroll_to_the_bottom(tab)
  for _ in 0..2 { try_drops(tab, heap_of_blocks(edit rng), edit rng, 16) }
}

test "a wire doesn't go into the part of a block that's scrolled away, or under a hint or a toast" {
  set_time_limit(120s)
  tab = open_with_wired_blur_and("Invert")
  move_block(tab, "Invert", 200.0, 200.0)
  move_block(tab, "Blur", 380.0, 4.0)
  card = css(".node[aria-label=Blur]")
  match each("scrolled away", "hint", "toast") {
    "scrolled away" => {
      tab.resize(400, 1400)
      carry(tab, :middle("From Invert"), :at(card, 8.0, 40.0))
    }
    "hint" => {
      tab.resize(960, 1400)
      carry(tab, :middle("From Invert"), :at(card, 88.0, 3.0))
    }
    else => {
      // This is refused, with a toast in the top left corner, to which the Blur is then scrolled.
      lay_wire(tab, "Invert", "Invert In")
      move_block(tab, "Blur", 184.0, 4.0)
      tab.resize(1280, 420)
      scroll_to_the_bottom(tab)
      expect covers(
        tab.bounding_box(css(".toasts [data-kind]")),
        240.0,
        tab.bounding_box(card).y + 20.0,
      )
      carry(tab, :middle("From Invert"), :at(card, 30.0, 20.0))
    }
  }

  expect inputs_of(tab, "Blur") == ["In Darkness", "Radius 50"]
}

test "a dragged wire goes to the plug that has scrolled under the pointer" {
  set_time_limit(120s)
  tab = open_game()
  tab.resize(1280, 600)
  tab.click("Add Blur")
  hold(tab, :middle("From Redness"), :middle("To Blur In"))
  tab.scroll_by("To Blur In", 0.0, 28.0)
  tab.pointer_up()
  expect inputs_of(tab, "Blur") == ["In 50", "Radius Redness"]
}
