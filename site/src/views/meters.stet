// How strong each kind of clue is, against the mark at which the shark strikes.
import ../rules/clues { Clue, Finding }
import ../rules/shark { Verdict, striking_strength }

// A bar is full at this strength, which puts the mark two thirds of the way along.
const full_scale = 150

pub view Meters(verdict: Verdict) {
  <dl class="meters">
    for clue in Clue.all {
      strength = verdict.strength_of(clue)
      <div class="meter clue-{clue.name}" class.over={strength >= striking_strength}>
        <dt>{clue.title}</dt>
        <dd class="track" aria-hidden="true">
          <div style.width="{min(strength, full_scale) * 100 / full_scale}%"></div>
        </dd>
        <dd class="strength">"{strength}%"</dd>
      </div>
    }
  </dl>
}

pub view NamedClue(finding: Finding) {
  <strong class="named clue-{finding.sign.clue.name}">
    "Strongest clue: {finding.sign.clue.name}. "
  </strong>
  {finding.sentence()}
}
