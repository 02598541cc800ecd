// The design that the player is working on, and the edits that can be made to it.
import widgets/toasts
import ../rules/design { Design, Refusal }
import ../rules/layout
import ../rules/lessons
import ../rules/nodes { BlockKind, Percent }
import ../rules/seabed { Habitat }
import ../rules/wiring { NodeId, Socket }
import ./history
import ./saving

pub live design = saving.newest_design

// Puts a design on the board, as one step to undo.
pub fn adopt(next: Design) {
  if next == @design { return }
  history.record(@design, next)
  saving.save(next)
}

pub fn undo() {
  if history.step_back(@design) is some(earlier) { saving.save(earlier) }
}

pub fn redo() {
  if history.step_forward(@design) is some(later) { saving.save(later) }
}

// Edits to a block, a knob or a wire.

fn change(make_change: fn(edit Design)) {
  var next = copy @design
  make_change(edit next)
  adopt(next)
}

pub fn add_block(kind: BlockKind) {
  change(it => { _ = it.add(kind, layout.free_slot(it)) })
}

pub fn remove_block(id: NodeId) { change(it => it.remove(id)) }

pub fn nudge_block(id: NodeId, dx: Int, dy: Int) {
  at = copy (@design.blocks.get(id) else return).position
  change(it => it.move(id, layout.position_near(at.x + dx, at.y + dy)))
}

pub fn turn_knob(socket: Socket, setting: Percent) {
  next = history.turn_knob(@design, socket, setting)
  if next != @design { saving.save(next) }
}

pub fn disconnect(socket: Socket) { change(it => it.disconnect(socket)) }

pub fn connect(from: NodeId, to: Socket, moved_from: Socket? = none) {
  claim never uses adopt except [adopt_wire]

  rewire(to.node, it => it.lay_wire(from, to, moved_from))
}

pub fn slip(block: NodeId, into: Socket) {
  claim never uses adopt except [adopt_wire]

  rewire(block, it => it.slip(block, into))
}

// Keeps a change to the wires, or says why it was refused. `looped` is a node that any loop would
// have gone through.
fn rewire(looped: NodeId, make_change: fn(edit Design) fails Refusal) {
  var next = copy @design
  make_change(edit next) catch refusal {
    return toasts.show(explain(refusal, looped), kind: :warning)
  }

  adopt_wire(next)
}

// This has a name so that app.stet can claim when it's called.
pub fn adopt_wire(next: Design) { adopt(next) }

fn explain(refusal: Refusal, looped: NodeId) -> Text {
  match refusal {
    :would_loop =>
      "That wire would make {@design.title(looped)} feed itself, so nothing was changed."
    :missing_end => "A wire has to go from an output to an input."
  }
}

// The buttons that replace the whole design: Clear, Show me, Load best and Bring back. Undo's
// history ends with the tab, so what they replace is also kept on the shelf.

pub fn clear() { shelve_and_adopt(Design()) }

pub fn show_me(habitat: Habitat) { shelve_and_adopt(lessons.worked_example(habitat)) }

pub fn load_best(best: Design) {
  if not best.looks_and_works_like(@design) { shelve_and_adopt(best) }

  // A best is the player's own, so it may be on the shelf already.
  loaded = copy @design
  if is_on_shelf(loaded) { saving.shelf_slot.change(it => it.mark_loaded(loaded)) }
}

pub live can_bring_back = saving.shelf_slot.value.next_to_bring_back(@design) is not none

pub fn bring_back() {
  earlier = copy (saving.shelf_slot.value.next_to_bring_back(@design) else return)

  // Putting one back on the shelf would change their order, and the older ones would never come up.
  if is_on_shelf(@design) { adopt(earlier) } else { shelve_and_adopt(earlier) }
}

fn is_on_shelf(sought: Design) -> Bool { saving.shelf_slot.value.has(sought) }

fn shelve_and_adopt(next: Design) {
  outgoing = copy @design
  if not lessons.is_untouched(outgoing) { saving.shelf_slot.change(it => it.put(outgoing)) }
  adopt(next)
}
