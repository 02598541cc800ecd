// The panel that runs a sea trial, and sums it up.
import icons { Icon }
import ../rules/bests { Outcome, beats }
import ../rules/trial { Band, Score, Trial, place_number_of, seabed_count, seabed_of }
import ../state/sea
import ../state/trials
import ./grid { ReadingGrid }

pub view TrialPanel() {
  <section class="panel trial" aria-label="Sea trial" tabindex="-1">
    <div class="controls">
      // Stop is kept away from the other buttons, so that a double or a late click can't press two.
      if trials.is_running { <Progress/> } else { <Standing/> }
      <div class="buttons">
        <button class="small" disabled={trials.best is none} on.click={trials.load_best()}>
          <Icon name={icons.trophy}/>"Load best"
        </button>
        <button class="small run" aria-disabled={trials.is_running} on.click={trials.run_trial()}>
          <Icon name={icons.flask_conical}/>"Run trial"
        </button>
      </div>
    </div>
    if trials.grid is some(grid) {
      <div class="results" class.stale={trials.is_out_of_date}>
        <Bands tried={grid.tried}/>
        <ReadingGrid tried={grid.tried} rival={grid.outcome?.rival}/>
      </div>
    }
    <div class="summary" role="status">
      if trials.grid is some(grid) {
        <Worst tried={grid.tried}/>
        if grid.outcome is some(outcome) {
          <Comparison tried={grid.tried} outcome={outcome}/>
        } else {
          <p class="comparison">"This is the best trial that you loaded."</p>
        }
      }
    </div>
  </section>
}

view Standing() {
  par = bests.par(sea.habitat)

  <div class="standing">
    <p><ScoreLine name="Par" score={par}/></p>
    <p>
      if trials.best is some(best) {
        <ScoreLine name="Best" score={best.score()}/>
        if beats(best.score(), par) {
          <b class="calm">" Beats par."</b>
        } else {
          " Doesn't beat par."
        }
      } else {
        "No best yet."
      }
    </p>
  </div>
}

view ScoreLine(name: Str, score: Score) {
  <b>"{name} {score.average()}"</b> ", with {score.strikes} at 100% or more."
}

view Progress() {
  <div class="progress">
    <label>
      "Seabed {min(trials.seabeds_done + 1, seabed_count)} of {seabed_count}"
      <progress max={seabed_count} value={trials.seabeds_done}></progress>
    </label>
    <button class="small" on.click={trials.stop()}>"Stop"</button>
  </div>
}

view Bands(tried: Trial) {
  <div class="totals">
    <p class="average">"Average " <b>{tried.score().average()}</b></p>
    // Its room is always kept, so that a knob doesn't move while it's being turned.
    <p class="outdated" role="status">
      if trials.is_out_of_date {
        <b data-tip="The design has changed since this trial.">"Out of date"</b>
      }
    </p>
    <ul class="bands">
      for band in Band.all {
        <li class="band-{band.name}"><b>"{tried.count_in(band)}"</b> " {band.title}"</li>
      }
    </ul>
  </div>
}

view Worst(tried: Trial) {
  station = tried.worst()
  worst = tried.readings[station]

  <p class="worst">
    <b>"Worst: {worst.strength}%"</b>
    ", on seabed {seabed_of(station)} at place {place_number_of(station)}. {worst.sentence()}"
  </p>
}

view Comparison(tried: Trial, outcome: Outcome) {
  <p class="comparison">
    <b class="fate" class.calm={outcome.fate == :became_best}>{fate_of(tried, outcome)}</b>
    if outcome.rival is some(rival) {
      tally = bests.tally(tried, rival)
      <span class="tally">
        " Against {rival.score().average()}: {tally.lower} lower, {tally.higher} higher, {tally.same} the same."
      </span>
    }
  </p>
}

fn fate_of(tried: Trial, outcome: Outcome) -> Text {
  if outcome.fate == :only_an_example { return "A design from Show me is never kept as a best." }
  rival = outcome.rival else return "It became this habitat's first best."
  (ours, theirs) = (tried.score(), rival.score())
  if ours == theirs { return "It tied, so the old best stayed." }

  // When the readings at 100% decide it, the averages can point the other way.
  match (outcome.fate, ours.strikes == theirs.strikes) {
    (:became_best, true) => "It became the best."
    (:became_best, false) => "It became the best, with fewer readings at 100% or more."
    (_, true) => "It didn't beat {theirs.average()}."
    (_, false) => "It didn't beat {theirs.average()}, which had fewer readings at 100% or more."
  }
}
