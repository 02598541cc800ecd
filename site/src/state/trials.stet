// The sea trial that's under way, the last one to finish in each habitat, and the best ones, which
// the browser keeps.
import storage
import worker
import widgets/toasts
import ../rules/bests { Bests, Outcome }
import ../rules/design { Design }
import ../rules/seabed { Habitat }
import ../rules/trial { Run, Trial }
import ./sea
import ./workshop

// This is only of use while `is_running`.
var progress = Run(Design(), :sand)
pub live is_running = run_trial.running
pub live seabeds_done = @progress.seabeds_done()

live saved = storage.slot("bests", Bests())
pub live best: Trial? = @saved.value.of(sea.habitat)

// A best that was loaded has no outcome.
pub data Grid { tried: Trial, outcome: Outcome? }

var grids = Map<Habitat, Grid>()
pub live grid: Grid? = @grids.get(sea.habitat)
pub live is_out_of_date = @grid is some(it) and not it.tried.design.works_like(workshop.design)

pub action run_trial() {
  skip if running

  @progress = Run(workshop.design, sea.habitat)
  loop {
    so_far = copy @progress
    if so_far.finished() is some(finished) { return finish(finished) }
    @progress = await worker.run(() => so_far.after_next_seabed())
      else return toasts.show("The trial couldn't be run. Try reloading the page.", kind: :error)
  }
}

// It's up against the newest saved best, even one that this tab hasn't heard of.
fn finish(tried: Trial) {
  outcome = @saved.change(newest => newest.offer(tried))
  @grids[tried.habitat] = Grid { tried, outcome }
}

pub fn stop() { run_trial.stop() }

pub fn load_best() {
  tried = copy (@best else return)
  workshop.load_best(tried.design)
  @grids[sea.habitat] = Grid { tried, outcome: none }
}

task call_off_on_leaving {
  restart on sea.habitat, sea.current_dive is none

  stop()
}

task call_off_on_rewiring {
  restart on workshop.design

  if not @is_running or workshop.design.works_like(@progress.design) { return }
  stop()
  toasts.show("The trial was called off, since the design changed.")
}
