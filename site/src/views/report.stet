// The panel beside the seabed during a dive, and in its replay.
import icons { Icon }
import ../rules/dive { Dive, Pass }
import ../rules/playback { length_of, look_time }
import ../rules/seabed { Habitat, stretch_count }
import ../state/sea
import ./meters { Meters, NamedClue }
import ./stars { StarRow }

pub view DivePanel(shown: Dive) {
  // A verdict isn't given away before the shark has looked.
  live looks =
    List.filled_by(shown.passes.size, stretch => look_time(stretch)).count(at => at <= sea.time)

  // Skip is kept away from the other panels' buttons, so that a double click can't press two.
  <div class="heading">
    <h2 class="outcome">"On unseen ground…"</h2>
    <button class="small ghost skip" autofocus on.click={sea.finish_dive()}>
      <Icon name={icons.skip_forward}/>"Skip"
    </button>
  </div>
  <Passes passes={shown.passes[..@looks]} selected={none}/>
  if @looks > 0 {
    <PassReport pass={shown.passes[@looks - 1]}/>
  } else {
    <p class="finding">
      "The shark will pass four times. Each time, the octopus lies flat and trusts your wiring."
    </p>
  }
}

pub view ReplayPanel(shown: Dive, stretch: Int) {
  stars = shown.stars()

  <h2 class="outcome">
    if stars == 0 {
      <span class="alarm">"Spotted on pass {shown.passes.size}"</span>
    } else {
      <span class="calm">"Safely across "</span>
      <StarRow stars={stars}/>
    }
  </h2>
  <Passes passes={shown.passes} selected={stretch}/>
  <Scrubber shown={shown}/>
  <PassReport pass={shown.passes[stretch]}/>
  <div class="actions">
    <button autofocus on.click={sea.practice_here()}>"Practice here"</button>
    if stars > 0 and Habitat.all.get(Int(sea.habitat) + 1) is some(next) {
      <button class="primary" on.click={sea.visit(next)}>"Next: {next.title}"</button>
    } else {
      <button class="primary" on.click={sea.start_dive()}>"Dive again"</button>
    }
  </div>
}

// The passes can only be picked in a replay, which is when one is `selected`.
view Passes(passes: [Pass], selected: Int?) {
  <div class="passes">
    for stretch in 0..stretch_count {
      pass: read Pass? = passes.get(stretch)
      <button
        class="plain pass"
        class.over={pass?.forecast.is_strike() else false}
        disabled={pass is none or selected is none}
        aria-pressed={selected == stretch}
        on.click={sea.show_pass(stretch)}
      >
        <small>"Pass {stretch + 1} "</small>
        <b>
          if pass is some(known) {
            if not known.is_found() { <span class="unseen">"Unseen "</span> }
            "{known.suspicion()}%"
          } else {
            "–"
          }
        </b>
      </button>
    }
  </div>
}

view PassReport(pass: Pass) {
  <div class="report" class.missed={not pass.is_found()} role="status">
    if not pass.is_found() {
      <Miss pass={pass}/>
      <h3 class="eyebrow">"If it had looked right at the octopus"</h3>
    }
    <Meters verdict={pass.forecast}/>
    <p class="finding">
      <NamedClue finding={pass.forecast.strongest}/>
      if pass.is_found() and not pass.is_spotted() { " It wasn't enough, and the shark swam on." }
    </p>
  </div>
}

// What the shark made of the spot that it chose, which says nothing about the skin.
view Miss(pass: Pass) {
  finding = pass.verdict.strongest
  is_bite = pass.verdict.is_strike()

  <p class="miss">
    if pass.is_narrow_escape() {
      <strong class="calm">"A narrow escape: the shark just missed. "</strong>
      "Where it {if is_bite { "bit" } else { "looked" }}, "
    } else {
      <strong class="calm">"The shark never found the octopus. "</strong>
      "It {if is_bite { "bit" } else { "eyed" }} the wrong spot, where "
    }
    "its strongest clue was {finding.sign.clue.name}, at {finding.strength}%."
  </p>
}

view Scrubber(shown: Dive) {
  is_playing = sea.phase == :replay_playing

  <div class="scrubber">
    <button
      class="plain"
      aria-label={if is_playing { "Pause" } else { "Play" }}
      on.click={sea.play_or_pause()}
    >
      if is_playing { <Icon name={icons.pause}/> } else { <Icon name={icons.play}/> }
    </button>
    <input
      type="range"
      aria-label="Replay"
      min="0"
      max={length_of(shown)}
      step="50"
      value={sea.time}
      on.input={sea.seek(value)}
    />
  </div>
}
