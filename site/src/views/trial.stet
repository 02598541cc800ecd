// The panel that runs a sea trial, and sums it up.
import icons { Icon }
import ../rules/trial { Band, Trial, place_number, seabed_count, seabed_of }
import ../state/trials
import ./grid { ReadingGrid }

pub view TrialPanel() {
  <section class="panel trial" aria-label="Sea trial" tabindex="-1">
    <div class="controls">
      // Stop is kept away from the other buttons, so that a double or a late click can't press two.
      if trials.is_running { <Progress/> }
      <button class="small run" aria-disabled={trials.is_running} on.click={trials.run_trial()}>
        <Icon name={icons.flask_conical}/>"Run trial"
      </button>
    </div>
    if trials.grid is some(tried) {
      <div class="results" class.stale={trials.is_out_of_date}>
        <Bands tried={tried}/>
        <ReadingGrid tried={tried}/>
      </div>
    }
    <div class="summary" role="status">
      if trials.grid is some(tried) { <Summary tried={tried}/> }
    </div>
  </section>
}

view Progress() {
  <div class="progress">
    <label>
      "Seabed {min(trials.seabeds_done + 1, seabed_count)} of {seabed_count}"
      <progress max={seabed_count} value={trials.seabeds_done}></progress>
    </label>
    <button class="small" on.click={trials.stop()}>"Stop"</button>
  </div>
}

view Bands(tried: Trial) {
  <div class="totals">
    <p class="average">"Average " <b>{tried.score().average()}</b></p>
    // Its room is always kept, so that a knob doesn't move while it's being turned.
    <p class="outdated" role="status">
      if trials.is_out_of_date {
        <b data-tip="The design has changed since this trial.">"Out of date"</b>
      }
    </p>
    <ul class="bands">
      for band in Band.all {
        <li class="band-{band.name}"><b>"{tried.count_in(band)}"</b> " {band.title}"</li>
      }
    </ul>
  </div>
}

view Summary(tried: Trial) {
  station = tried.worst()
  worst = tried.readings[station]

  <p class="worst">
    <b>"Worst: {worst.strength}%"</b>
    ", on seabed {seabed_of(station)} at place {place_number(station)}. {worst.sentence()}"
  </p>
}
