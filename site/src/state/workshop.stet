// The design that the player is working on, which the browser keeps between visits.
import json
import storage
import widgets/toasts
import ../rules/design { Design, Refusal }
import ../rules/layout
import ../rules/lessons
import ../rules/nodes { BlockKind, Percent }
import ../rules/shelf { Shelf }
import ../rules/wiring { NodeId, Socket }
import ./history

live saved = storage.slot("design", lessons.first_design(), on.outside_change: give_way())

// The design on the board, while saving it has to wait for the shelf.
var waiting: Design? = none
pub live design = @waiting else @saved.value

// Undo's history ends with the tab, so a design that's replaced whole is also kept here.
live replaced = storage.slot("shelf", Shelf())

pub live can_bring_back = @replaced.value.before(@design) is not none

pub fn adopt(next: Design) {
  if next == @design { return }
  history.record(@design, next)
  save(next)
}

// A tab that was frozen can miss another's saves. An edit of the old design is then dropped, and
// not tried on the newest, where its ids may mean other blocks.
fn save(next: Design) {
  // Until the shelf is saved, the saved design may be the only copy of wiring that was replaced.
  must_wait = not save_shelf()
  @waiting = if must_wait { next } else { none }
  known = copy @saved.value
  is_up_to_date = @saved.change(newest => {
    if newest != known { return false }
    if not must_wait { newest = copy next }
    true
  })

  if is_up_to_date { return }
  give_way()
  toasts.show(
    "The design was changed in another tab. This is the newest, so try again.",
    kind: :warning,
  )
}

// Tries again if the shelf's last save failed, and returns whether it's now saved.
fn save_shelf() -> Bool {
  if not @replaced.has_failed { return true }

  // After a failure a slot doesn't hear other tabs, and `change` can't get past what they save.
  var shelf = copy @replaced.value
  if Storage.get(:local, "shelf") is some(text) and json.try_decode<Shelf>(text) is some(stored) {
    shelf.take_in(stored)
  }

  @replaced.set(shelf)
  not @replaced.has_failed
}

fn change(make_change: fn(edit Design)) {
  var next = copy @design
  make_change(edit next)
  adopt(next)
}

pub fn start_over(next: Design) {
  shelve(@design)
  adopt(next)
}

// This is for a design of the player's own, which may be on the shelf already.
pub fn restore(best: Design) {
  if not best.is_like(@design) { start_over(best) }
  loaded = copy @design
  if @replaced.value.has(loaded) { @replaced.change(it => it.mark_loaded(loaded)) }
}

pub fn bring_back() {
  earlier = copy (@replaced.value.before(@design) else return)

  // Putting one back on the shelf would change their order, and the older ones would never come up.
  if not @replaced.value.has(@design) { shelve(@design) }
  adopt(earlier)
}

fn shelve(outgoing: Design) {
  if not lessons.is_ready_made(outgoing) { @replaced.change(it => it.put(outgoing)) }
}

pub fn add_block(kind: BlockKind) {
  change(it => { _ = it.add(kind, layout.free_slot(it)) })
}

pub fn remove_block(id: NodeId) { change(it => it.remove(id)) }

pub fn nudge_block(id: NodeId, dx: Int, dy: Int) {
  at = copy (@design.blocks.get(id) else return).position
  change(it => it.move(id, layout.position_near(at.x + dx, at.y + dy)))
}

pub fn disconnect(socket: Socket) { change(it => it.disconnect(socket)) }

pub fn connect(from: NodeId, to: Socket, moved_from: Socket? = none) {
  claim never uses adopt except [adopt_wire]

  var next = copy @design
  next.lay_wire(from, to, moved_from) catch refusal {
    return toasts.show(explain(refusal, to.node), kind: :warning)
  }

  adopt_wire(next)
}

pub fn slip(block: NodeId, into: Socket) {
  claim never uses adopt except [adopt_wire]

  var next = copy @design
  next.slip(block, into) catch refusal {
    return toasts.show(explain(refusal, block), kind: :warning)
  }

  adopt_wire(next)
}

// This has a name so that app.stet can claim when it's called.
pub fn adopt_wire(next: Design) { adopt(next) }

// `looped` is a node that any loop would have gone through.
fn explain(refusal: Refusal, looped: NodeId) -> Text {
  match refusal {
    :would_loop =>
      "That wire would make {@design.title(looped)} feed itself, so nothing was changed."
    :missing_end => "A wire has to go from an output to an input."
  }
}

pub fn turn_knob(socket: Socket, setting: Percent) {
  next = history.turn_knob(@design, socket, setting)
  if next != @design { save(next) }
}

pub fn undo() {
  if history.step_back(@design) is some(earlier) { save(earlier) }
}

pub fn redo() {
  if history.step_forward(@design) is some(later) { save(later) }
}

// Shows another tab's design, and forgets the history, or Undo would erase what that tab has done.
fn give_way() {
  @waiting = none
  history.forget()
}
