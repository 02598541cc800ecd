// The panel beside the seabed while the player is trying things out.
import icons { Icon }
import ../state/sea
import ./meters { Meters, NamedClue }

pub view PracticePanel() {
  <h2 class="eyebrow">"If the shark looked here"</h2>
  <Meters verdict={sea.forecast}/>
  <p class="finding">
    if sea.forecast.is_strike() {
      <strong class="alarm">"It would strike. "</strong>
    } else {
      <strong class="calm">"It would swim on. "</strong>
    }
    if sea.examined is not none {
      <NamedClue finding={sea.forecast.strongest}/>
    } else if sea.forecast.is_strike() {
      {sea.forecast.strongest.sentence()}
    } else {
      "No clue reaches 100%."
    }
  </p>
  <div class="actions">
    <button on.click={sea.change_ground()}><Icon name={icons.shuffle}/>"New ground"</button>
    <button class="primary" on.click={sea.start_dive()}>
      <Icon name={icons.fish}/>"Face the shark"
    </button>
  </div>
}
