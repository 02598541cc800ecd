// The button and the dialog that explain the game.
import icons { Icon }
import widgets/dialog
import widgets/shortcuts
import ../rules/nodes { BlockKind, Sense }
import ../state/keys

pub view Help() {
  var is_open = false

  <button class="small ghost opener" on.click={@is_open = true}>
    <Icon name={icons.book_open}/>"How to play"
  </button>
  if @is_open {
    <dialog.Dialog class="help" aria-label="How to play" on.close={@is_open = false}>
      <div class="heading">
        <h2>"Hide an octopus by wiring its skin"</h2>
        <button class="primary" on.click={@is_open = false}>"Close"</button>
      </div>
      <div class="guide">
        <Story/>
        <div>
          <Trials/>
          <Glossary/>
        </div>
      </div>
    </dialog.Dialog>
  }
}

view Story() {
  <div>
    <h3>"Wire it"</h3>
    <p>
      "The octopus senses six patches of ground round it, and nothing of the ground beneath it. "
      "Run its senses through blocks to its three pigments. Drag between two dots, or click one "
      "and then the other. An input with no wire has a knob. A wire that would close a loop is refused."
    </p>
    <p>
      "To slip a block into a wire, take a new wire from the block's output, and hold Shift as you "
      "put it down on that wire's input, by a drag, a click or Enter. The block then feeds that input, "
      "and whatever fed it goes to the block's first input, in place of any wire there. One Undo takes it back."
    </p>
    <h3>"Face the shark"</h3>
    <p>
      "Every dive crosses a new seabed, and the shark passes four times. It gets only the picture. "
      "It picks the spot that looks most like an octopus, and compares edge, shade and texture "
      "with the ground around. A clue of 100% makes it strike."
    </p>
    <h3>"Earn stars"</h3>
    <p>
      "Get across for one star. Only a strike at the very place where the octopus lies ends a dive. "
      "The other two stars go by the strongest clue that practice shows at each of the four resting "
      "places, whether or not the shark looked there: all under 80% for two, and all under 60% for three."
    </p>
    <p>
      "A pass reads Unseen if the shark chose another spot. Its percentage and its meters are what a "
      "look right at the octopus would have found, and they count toward your stars. "
      "If the octopus was inside the shark's ring, it's a narrow escape, which is scored the same way."
    </p>
    <h3>"Keys"</h3>
    <p>
      "Tab to the seabed or to a block's name, and the arrow keys move the octopus or the block. Hold Shift for small steps. "
      "In a trial's grid, they go between the readings, and Enter chooses one."
    </p>
    <shortcuts.Sheet commands={keys.commands}/>
  </div>
}

view Trials() {
  <div>
    <h3>"Run a trial"</h3>
    <p>
      "One dive can be lucky. Run trial tries your design on the habitat's seabeds 1 to 8, at a dive's "
      "four resting places on each. A reading is practice's strongest clue there, so lower is better. "
      "Trials earn no stars, and dives never use their seabeds. Diving, or changing the design or the "
      "habitat, calls a trial off. Moving a block doesn't."
    </p>
    <p>
      "Choose a reading to practice at that place, with your strongest clue marked as you turn the knobs. "
      "Hide marks shows the bare skin, there and in a replay."
    </p>
    <h3>"Beat your best"</h3>
    <p>
      "Each habitat keeps its best trial. Fewer readings at 100% or more wins, and then the lower total. "
      "A tie keeps the old one. A reading's + or − is its difference from the best that it was up against. "
      "Load best puts that design back on the board. Par is the worked example's trial, and no design "
      "from Show me is kept as a best."
    </p>
  </div>
}

view Glossary() {
  <div>
    <h3>"Senses"</h3>
    <dl class="terms">
      for sense in Sense.all {
        <dt>{sense.title}</dt>
        <dd>{sense.about}</dd>
      }
    </dl>
    <h3>"Blocks"</h3>
    <p>"A preview is dark where its signal is full, and pale where it's empty."</p>
    <dl class="terms">
      for kind in BlockKind.all {
        <dt>{kind.title}</dt>
        <dd>{kind.about}</dd>
      }
    </dl>
  </div>
}
