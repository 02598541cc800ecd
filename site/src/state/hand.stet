// What the player is holding on the board. The design doesn't change until it's put down, so a
// gesture that's interrupted leaves nothing behind.
import page
import ../rules/design { Design, Position }
import ../rules/landing { LooseEnd }
import ../rules/layout { Spot }
import ../rules/plugs { Plug, wire_between }
import ../rules/wiring { NodeId, Socket }
import ./sight
import ./workshop

// A wire with one end in `anchor`. `pulled_from` is the socket that its loose end came out of. It
// has no `end` until the pointer has moved.
pub data LooseWire { anchor: Plug, pulled_from: Socket? = none, end: LooseEnd? = none }

pub type Held = wire(LooseWire) | block(id: NodeId, position: Position)

// A pointer that's down on something. It's only a drag once it has moved a little from `x` and
// `y`, which are from `measure`.
data Press { pointer: Int, x: F64, y: F64, on: Held, is_drag: Bool = false }

const least_drag = 5.0

var held: Held? = none
var press: Press? = none

// A browser sends a click at the end of a drag too.
var ignores_click = false

pub live loose_wire: LooseWire? = if @held is some(:wire(wire)) { wire } else { none }

// Only a new wire from a block's output can slip that block into another wire.
pub live can_slip = @loose_wire is some(wire)
  and wire.pulled_from is none
  and wire.anchor is :output(id)
  and workshop.design.blocks.has(id)

// Only a dragged wire jumps to a plug. One that was picked up by a click needs a click on the plug.
pub live landing_plug: Plug? = if @press is none { none } else { landing_of(@loose_wire) }

// The design as it looks with what's being held.
pub live shown = with_held(workshop.design, @held)

fn landing_of(loose: LooseWire?) -> Plug? {
  wire = try loose
  landing.plug_for(workshop.design, wire.anchor, try wire.end)
}

fn with_held(design: Design, holding: Held?) -> Design {
  var changed = copy design
  match holding {
    some(:block(id, position)) => changed.move(id, position)
    some(:wire(wire)) => if wire.pulled_from is some(socket) { changed.disconnect(socket) }
    none => {}
  }

  changed
}

pub fn let_go() {
  @held = none
  @press = none
}

// What was held may have been removed, or undone.
task let_go_on_change {
  restart on workshop.design

  let_go()
}

pub fn press_plug(plug: Plug, event: PointerEvent) {
  if plug is :input(socket) and workshop.design.source(socket) is some(source) {
    begin_press(:wire(LooseWire { anchor: :output(source), pulled_from: socket }), event)
  } else {
    begin_press(:wire(LooseWire { anchor: plug }), event)
  }
}

pub fn press_block(id: NodeId, event: PointerEvent) {
  block = workshop.design.blocks.get(id) else return
  begin_press(:block(id, block.position), event)
}

fn begin_press(on: Held, event: PointerEvent) {
  is_second_finger = @press is some(press) and press.pointer != event.id
  if event.button != 0 or is_second_finger { return }
  (x, y) = measure(on, event)
  @press = Press { pointer: event.id, x, y, on }
  @ignores_click = false
}

// Where the pointer is. For a block that's from the corner of the board, which may itself move. For
// a plug it's from the window's, so that a click is still a click if the board moves during it.
fn measure(on: Held, event: PointerEvent) -> (F64, F64) {
  if on is :wire(_) { return (event.client_x, event.client_y) }
  board = page.rect(".board") else panic("a block is on the board")
  (event.client_x - board.x, event.client_y - board.y)
}

// `event` is measured from the corner of the board.
pub fn move_pointer(event: PointerEvent) {
  if @press is some(press) {
    if press.pointer != event.id { return }
    (x, y) = measure(press.on, event)
    drag(press, x - press.x, y - press.y)
  }

  if @held is some(:wire(wire)) {
    spot = Spot { x: pixels(event.x), y: pixels(event.y) }
    @held = :wire(LooseWire { ..wire, end: LooseEnd { spot, seen: sight.under(event) } })
  }
}

fn drag(pressed: Press, dx: F64, dy: F64) {
  if not pressed.is_drag and dx.hypot(dy) < least_drag { return }
  @press = Press { ..pressed, is_drag: true }
  @ignores_click = true
  @held = match pressed.on {
    :wire(_) => pressed.on
    :block(id, start) =>
      :block(id, layout.position_near(pixels(dx) + start.x, pixels(dy) + start.y))
  }
}

fn pixels(length: F64) -> Int { length.round().to_int_clamped(-10_000, 10_000) }

pub fn release_pointer(event: PointerEvent) {
  if @press?.pointer != event.id { return }

  // What's under the pointer can change while it keeps still.
  move_pointer(event)
  if @press is some(press) and not press.is_drag {
    // It's a click, which may yet put down a wire that's being held.
    @press = none
    return
  }

  if @loose_wire is some(wire) and @landing_plug is some(plug) {
    plug_in(wire, plug, with_shift: event.shift)
  } else {
    workshop.adopt(@shown)
  }

  let_go()
}

// A finger that scrolls the board is canceled too, and a wire that was picked up has to outlast
// that.
pub fn cancel_pointer(event: PointerEvent) {
  if @press?.pointer == event.id { let_go() }
}

fn plug_in(wire: LooseWire, plug: Plug, with_shift: Bool) {
  (from, to) = wire_between(wire.anchor, plug) else return
  if with_shift and @can_slip and workshop.design.source(to) is not none {
    workshop.slip(from, to)
  } else {
    workshop.connect(from, to, moved_from: wire.pulled_from)
  }
}

// Without dragging, one click picks up a wire and a second puts it down. A click on an input that
// has a wire unplugs it.
pub fn click_plug(plug: Plug, event: PointerEvent) {
  is_by_key = event.click_count == 0
  if @ignores_click and not is_by_key { return }
  if @loose_wire is some(wire) and (wire.anchor == plug or accepts(plug)) {
    plug_in(wire, plug, with_shift: event.shift)
    let_go()
  } else if @held is none
      and plug is :input(socket)
      and workshop.design.source(socket) is not none {
    workshop.disconnect(socket)
  } else {
    @held = :wire(LooseWire { anchor: plug })
  }
}

// Whether this is the right kind of plug for the wire that's being held.
pub fn accepts(plug: Plug) -> Bool {
  @loose_wire is some(wire) and wire_between(wire.anchor, plug) is not none
}
