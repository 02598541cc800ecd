// What the player is holding on the board. The design doesn't change until it's put down, so a
// gesture that's interrupted leaves nothing behind.
//
// A drag begins at `press_plug` or `press_block`, goes on in `move_pointer`, and ends in
// `release_pointer`. For a wire, sight.stet finds what's under the pointer, and rules/landing.stet
// chooses a plug from that.
import page
import ../rules/design { Design, Position }
import ../rules/landing { LooseEnd }
import ../rules/layout { Spot }
import ../rules/plugs { Plug, wire_between }
import ../rules/wiring { NodeId, Socket }
import ./sight
import ./workshop

// A wire with one end in `anchor`. `pulled_from` is the socket that its loose end came out of. It
// has no `end` until the pointer has moved.
pub data LooseWire { anchor: Plug, pulled_from: Socket? = none, end: LooseEnd? = none }

pub type Held = wire(LooseWire) | block(id: NodeId, position: Position)

// The pointer's distance from the corner of the window, and from the corner of the board.
data InWindow { x: F64, y: F64 }
data OnBoard { x: F64, y: F64 }

// What a pointer went down on, and where. The board may move while it's down. A click on a plug has
// to stay a click, so that's measured in the window. A block has to stay under the pointer, so
// that's measured on the board.
type Grip = wire(wire: LooseWire, at: InWindow) | block(id: NodeId, start: Position, at: OnBoard)

// A pointer that's down. It's only a drag once it has moved `least_drag` pixels.
data Press { pointer: Int, grip: Grip, is_drag: Bool = false }

const least_drag = 5.0

var held: Held? = none
var press: Press? = none

// A browser sends a click at the end of a drag too.
var ignores_click = false

pub live loose_wire: LooseWire? = if @held is some(:wire(wire)) { wire } else { none }

// Only a new wire from a block's output can slip that block into another wire.
pub live can_slip = @loose_wire is some(wire)
  and wire.pulled_from is none
  and wire.anchor is :output(id)
  and workshop.design.blocks.has(id)

// Only a dragged wire jumps to a plug. One that was picked up by a click needs a click on the plug.
pub live landing_plug: Plug? = if @press is none { none } else { landing_of(@loose_wire) }

// The design as it looks with what's being held.
pub live shown = with_held(workshop.design, @held)

fn landing_of(loose: LooseWire?) -> Plug? {
  wire = try loose
  landing.plug_for(workshop.design, wire.anchor, try wire.end)
}

fn with_held(design: Design, holding: Held?) -> Design {
  var changed = copy design
  match holding {
    some(:block(id, position)) => changed.move(id, position)
    some(:wire(wire)) => if wire.pulled_from is some(socket) { changed.disconnect(socket) }
    none => {}
  }

  changed
}

pub fn let_go() {
  @held = none
  @press = none
}

// What was held may have been removed, or undone.
task let_go_on_change {
  restart on workshop.design

  let_go()
}

pub fn press_plug(plug: Plug, event: PointerEvent) {
  wire = if plug is :input(socket) and workshop.design.source(socket) is some(source) {
    LooseWire { anchor: :output(source), pulled_from: socket }
  } else {
    LooseWire { anchor: plug }
  }

  begin_press(:wire(wire, pointer_in_window(event)), event)
}

pub fn press_block(id: NodeId, event: PointerEvent) {
  block = workshop.design.blocks.get(id) else return
  begin_press(:block(id, block.position, pointer_on_board(event)), event)
}

fn begin_press(grip: Grip, event: PointerEvent) {
  is_second_finger = @press is some(press) and press.pointer != event.id
  if event.button != 0 or is_second_finger { return }
  @press = Press { pointer: event.id, grip }
  @ignores_click = false
}

fn pointer_in_window(event: PointerEvent) -> InWindow {
  InWindow { x: event.client_x, y: event.client_y }
}

fn pointer_on_board(event: PointerEvent) -> OnBoard {
  board = page.rect(".board") else panic("a block is on the board")
  OnBoard { x: event.client_x - board.x, y: event.client_y - board.y }
}

// `event` is the board's, so its `x` and `y` are from the board's corner.
pub fn move_pointer(event: PointerEvent) {
  if @press is some(press) {
    if press.pointer != event.id { return }
    drag(press, event)
  }

  if @held is some(:wire(wire)) {
    spot = Spot { x: pixels(event.x), y: pixels(event.y) }
    @held = :wire(LooseWire { ..wire, end: LooseEnd { spot, seen: sight.under(event) } })
  }
}

fn drag(pressed: Press, event: PointerEvent) {
  (dx, dy) = travel(pressed.grip, event)
  if not pressed.is_drag and dx.hypot(dy) < least_drag { return }
  @press = Press { ..pressed, is_drag: true }
  @ignores_click = true
  @held = match pressed.grip {
    :wire(wire, _) => :wire(wire)
    :block(id, start, _) =>
      :block(id, layout.position_near(pixels(dx) + start.x, pixels(dy) + start.y))
  }
}

// How far the pointer has come since it went down.
fn travel(grip: Grip, event: PointerEvent) -> (F64, F64) {
  match grip {
    :wire(_, at) => {
      now = pointer_in_window(event)
      (now.x - at.x, now.y - at.y)
    }
    :block(_, _, at) => {
      now = pointer_on_board(event)
      (now.x - at.x, now.y - at.y)
    }
  }
}

fn pixels(length: F64) -> Int { length.round().to_int_clamped(-10_000, 10_000) }

pub fn release_pointer(event: PointerEvent) {
  if @press?.pointer != event.id { return }

  // What's under the pointer can change while it keeps still.
  move_pointer(event)
  if @press is some(press) and not press.is_drag {
    // It's a click, which may yet put down a wire that's being held.
    @press = none
    return
  }

  if @loose_wire is some(wire) and @landing_plug is some(plug) {
    plug_in(wire, plug, with_shift: event.shift)
  } else {
    workshop.adopt(@shown)
  }

  let_go()
}

// A finger that scrolls the board is canceled too, and a wire that was picked up has to outlast
// that.
pub fn cancel_pointer(event: PointerEvent) {
  if @press?.pointer == event.id { let_go() }
}

fn plug_in(wire: LooseWire, plug: Plug, with_shift: Bool) {
  (from, to) = wire_between(wire.anchor, plug) else return
  if with_shift and @can_slip and workshop.design.source(to) is not none {
    workshop.slip(from, to)
  } else {
    workshop.connect(from, to, moved_from: wire.pulled_from)
  }
}

// Without dragging, one click picks up a wire and a second puts it down. A click on an input that
// has a wire unplugs it.
pub fn click_plug(plug: Plug, event: PointerEvent) {
  is_by_key = event.click_count == 0
  if @ignores_click and not is_by_key { return }
  if @loose_wire is some(wire) and (wire.anchor == plug or accepts(plug)) {
    plug_in(wire, plug, with_shift: event.shift)
    let_go()
  } else if @held is none
      and plug is :input(socket)
      and workshop.design.source(socket) is not none {
    workshop.disconnect(socket)
  } else {
    @held = :wire(LooseWire { anchor: plug })
  }
}

// Whether this is the right kind of plug for the wire that's being held.
pub fn accepts(plug: Plug) -> Bool {
  @loose_wire is some(wire) and wire_between(wire.anchor, plug) is not none
}
