// The design that the player is working on, and the edits that can be made to it.
import widgets/toasts
import ../rules/design { Design, Refusal }
import ../rules/layout
import ../rules/lessons
import ../rules/nodes { BlockKind, Percent }
import ../rules/wiring { NodeId, Socket }
import ./history
import ./saving

pub live design = saving.newest_design
pub live can_bring_back = saving.shelf_slot.value.before(@design) is not none

pub fn adopt(next: Design) {
  if next == @design { return }
  history.record(@design, next)
  saving.save(next)
}

fn change(make_change: fn(edit Design)) {
  var next = copy @design
  make_change(edit next)
  adopt(next)
}

pub fn start_over(next: Design) {
  shelve(@design)
  adopt(next)
}

// This is for a design of the player's own, which may be on the shelf already.
pub fn restore(best: Design) {
  if not best.is_like(@design) { start_over(best) }
  loaded = copy @design
  if saving.shelf_slot.value.has(loaded) { saving.shelf_slot.change(it => it.mark_loaded(loaded)) }
}

pub fn bring_back() {
  earlier = copy (saving.shelf_slot.value.before(@design) else return)

  // Putting one back on the shelf would change their order, and the older ones would never come up.
  if not saving.shelf_slot.value.has(@design) { shelve(@design) }
  adopt(earlier)
}

fn shelve(outgoing: Design) {
  if not lessons.is_ready_made(outgoing) { saving.shelf_slot.change(it => it.put(outgoing)) }
}

pub fn add_block(kind: BlockKind) {
  change(it => { _ = it.add(kind, layout.free_slot(it)) })
}

pub fn remove_block(id: NodeId) { change(it => it.remove(id)) }

pub fn nudge_block(id: NodeId, dx: Int, dy: Int) {
  at = copy (@design.blocks.get(id) else return).position
  change(it => it.move(id, layout.position_near(at.x + dx, at.y + dy)))
}

pub fn disconnect(socket: Socket) { change(it => it.disconnect(socket)) }

pub fn connect(from: NodeId, to: Socket, moved_from: Socket? = none) {
  claim never uses adopt except [adopt_wire]

  var next = copy @design
  next.lay_wire(from, to, moved_from) catch refusal {
    return toasts.show(explain(refusal, to.node), kind: :warning)
  }

  adopt_wire(next)
}

pub fn slip(block: NodeId, into: Socket) {
  claim never uses adopt except [adopt_wire]

  var next = copy @design
  next.slip(block, into) catch refusal {
    return toasts.show(explain(refusal, block), kind: :warning)
  }

  adopt_wire(next)
}

// This has a name so that app.stet can claim when it's called.
pub fn adopt_wire(next: Design) { adopt(next) }

// `looped` is a node that any loop would have gone through.
fn explain(refusal: Refusal, looped: NodeId) -> Text {
  match refusal {
    :would_loop =>
      "That wire would make {@design.title(looped)} feed itself, so nothing was changed."
    :missing_end => "A wire has to go from an output to an input."
  }
}

pub fn turn_knob(socket: Socket, setting: Percent) {
  next = history.turn_knob(@design, socket, setting)
  if next != @design { saving.save(next) }
}

pub fn undo() {
  if history.step_back(@design) is some(earlier) { saving.save(earlier) }
}

pub fn redo() {
  if history.step_forward(@design) is some(later) { saving.save(later) }
}
