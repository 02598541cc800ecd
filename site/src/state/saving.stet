// The design and the shelf, which the browser keeps between visits and shares between tabs.
//
// The shelf is saved first. Until it is, the saved design may be the only saved copy of wiring that
// was replaced, so no new design is saved over it.
import json
import storage
import widgets/toasts
import ../rules/design { Design }
import ../rules/lessons
import ../rules/shelf { Shelf }
import ./history

const shelf_key = "shelf"

// A change to the shelf is saved at once, if there's room.
pub live shelf_slot = storage.slot(shelf_key, Shelf())
live design_slot = storage.slot("design", lessons.first_design(), on.outside_change: give_way())

// The newest design, for as long as it has to wait for the shelf.
var held_back: Design? = none

pub live newest_design = @held_back else @design_slot.value

pub fn save(next: Design) {
  if save_shelf() {
    @held_back = none
    save_design(next)
  } else {
    @held_back = next

    // The design from before is still safe to save, and its own save may have failed too.
    save_design(@design_slot.value)
  }
}

// Tries again if the shelf's last save failed, and returns whether it's now saved.
fn save_shelf() -> Bool {
  if not @shelf_slot.has_failed { return true }

  // After a failure a slot doesn't hear other tabs, and `change` can't get past what they save.
  var ours = copy @shelf_slot.value
  if Storage.get(:local, shelf_key) is some(text) and json.try_decode<Shelf>(text) is some(stored) {
    ours.take_in(stored)
  }

  @shelf_slot.set(ours)
  not @shelf_slot.has_failed
}

// A tab that was frozen can miss another's saves. An edit of the old design is then dropped, and
// not tried on the newest, where its ids may mean other blocks.
fn save_design(wanted: Design) {
  known = copy @design_slot.value
  is_up_to_date = @design_slot.change(stored => {
    if stored != known { return false }
    stored = copy wanted
    true
  })

  if is_up_to_date { return }
  give_way()
  toasts.show(
    "The design was changed in another tab. This is the newest, so try again.",
    kind: :warning,
  )
}

// Shows another tab's design, and forgets the history, or Undo would erase what that tab has done.
fn give_way() {
  @held_back = none
  history.forget()
}
