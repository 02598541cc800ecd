// The steps that Undo and Redo go through. It only remembers designs, and the workshop puts them on
// the board.
import extra/undo
import ../rules/design { Design }
import ../rules/nodes { Percent }
import ../rules/wiring { Socket }

const most_steps = 1000

var steps = undo.History<Design>.new(max_steps: most_steps)

// A knob that's being held away from where it started. However far it goes, that's one step to
// undo, which isn't recorded until it's let go, since it may yet come back.
data Turn { socket: Socket, before: Design }
var turning: Turn? = none

pub live can_undo = @turning is not none or @steps.can_undo()
pub live can_redo = @turning is none and @steps.can_redo()

// An edit that leaves the board as it was leaves no step.
pub fn record(before: Design, after: Design) {
  release_knob()
  if not after.looks_and_works_like(before) { @steps.record(before) }
}

// Begins a turn or goes on with it, and returns the design with the knob at its new setting.
pub fn turn_knob(current: Design, socket: Socket, setting: Percent) -> Design {
  if @turning?.socket != socket { release_knob() }
  before = copy (@turning?.before else current)
  var next = copy before
  next.set_knob(socket, setting)
  @turning = if next == before { none } else { Turn { socket, before } }
  next
}

pub fn release_knob() {
  if @turning is some(turn) { @steps.record(turn.before) }
  @turning = none
}

// Returns none if there's nothing to undo.
pub fn step_back(current: Design) -> Design? {
  release_knob()
  var earlier = copy current
  if @steps.undo(edit earlier) { earlier } else { none }
}

// Returns none if there's nothing to redo.
pub fn step_forward(current: Design) -> Design? {
  release_knob()
  var later = copy current
  if @steps.redo(edit later) { later } else { none }
}

pub fn forget() {
  @steps.clear()
  @turning = none
}
