// The design that the player is working on. Every change to it goes through `adopt`.
import extra/undo
import widgets/toasts
import ../rules/design { Design, Refusal }
import ../rules/layout
import ../rules/lessons
import ../rules/nodes { BlockKind, Percent }
import ../rules/wiring { NodeId, Socket }

pub var design = lessons.first_design()
var history = undo.History<Design>.new()

// The knob that's being turned. However far it goes, that's one step to undo.
var turning: Socket? = none

pub live can_undo = @history.can_undo()
pub live can_redo = @history.can_redo()

pub fn adopt(next: Design, turned: Socket? = none) {
  if next == @design { return }
  if turned is none or turned != @turning { @history.record(@design) }
  @design = next
  @turning = turned
}

fn change(make_change: fn(edit Design), turned: Socket? = none) {
  var next = copy @design
  make_change(edit next)
  adopt(next, turned: turned)
}

pub fn add_block(kind: BlockKind) {
  change(it => { _ = it.add(kind, layout.free_slot(it)) })
}

pub fn remove_block(id: NodeId) { change(it => it.remove(id)) }

pub fn disconnect(socket: Socket) { change(it => it.disconnect(socket)) }

// A wire that was being moved stays in its old socket if the new one is refused.
pub fn connect(from: NodeId, to: Socket, moved_from: Socket? = none) {
  if moved_from == to { return }
  var next = copy @design
  if moved_from is some(socket) { next.disconnect(socket) }
  if next.source(to) != from {
    next.connect(from, to) catch refusal {
      return toasts.show(explain(refusal, to), kind: :warning)
    }
  }

  adopt(next)
}

fn explain(refusal: Refusal, to: Socket) -> Text {
  match refusal {
    :would_loop =>
      "That wire would make {@design.title(to.node)} feed itself, so nothing was changed."
    :missing_end => "A wire has to go from an output to an input."
  }
}

pub fn turn_knob(socket: Socket, setting: Percent) {
  change(it => it.set_knob(socket, setting), turned: socket)
}

pub fn release_knob() { @turning = none }

pub fn step_back() {
  @turning = none
  @history.undo(edit @design)
}

pub fn step_forward() {
  @turning = none
  @history.redo(edit @design)
}
