# Wiring an Octopus Skin

This is a game for people who like image filters. An octopus senses six patches of ground round it.
You wire those readings through blurs, thresholds and pattern makers to its yellow, red and brown
pigment, and then send it over a seabed that it has never seen. You win if it gets across without
being spotted by the shark.

To start the game, run this command and open http://127.0.0.1:8080. It needs Stet, and Node 22.15 or
later.

    stet run --watch

## Your first game

The seabed is at the top of the page, and the wiring board is below it. The board has the octopus's
senses on the left, its pigments on the right, and blocks in between.

1. Look at the meters beside the seabed. This is practice, which says what the shark would think if
   it looked right at the octopus. The shark strikes when a clue reaches 100%, and for now the page
   reads "It would strike. The ground is paler than the front arms."
2. Drag a wire from the dot beside **Redness** to the dot beside Red's **Amount**. Drag another from
   **Darkness** to Brown's **Amount**.
3. The meters now read Edge 14%, Shade 28% and Texture 11%, with "It would swim on. No clue reaches
   100%." Click the seabed to move the octopus, and watch its skin follow the sand.
4. Press **Run trial** to try your design at 32 places. The average is 34.4, and the page says "It
   became this habitat's first best." Lower is better.
5. Press **Face the shark**. The octopus crosses a new seabed, and the shark passes four times.
   Getting across earns one star, and a closer match earns up to three. A replay then marks the
   edge, shade or texture that stood out most.

Then go on to the Dunes. All six habitats are open from the start, and one design serves them all,
but each needs one more idea than the last. If you're stuck, **Show me** loads a worked example, and
**Bring back** returns your own wiring.

## What is proved, and what is only tested

The proofs cover the game's rules for every design, and hardly any of the page round them. It's only
tested that the page gives a rule the current design, seabed and place, that it shows and saves the
answer, and that nothing crashes or hangs.

### Proved

- **The skin uses only what its sensors report.** If the six 28 by 28 patches round two places look
  the same, on one seabed or two, so do the readings and the skin. In any pose the octopus is drawn
  within a circle where nothing is sensed, and outside it the shark gets the bare seabed.
- **Each block's or pigment's signal follows from the final signals at its inputs,** in whatever
  order the blocks were added and wired. Designs that count as the same give the same skin.
- **The shark decides from the picture alone.** It scores the outline at spots 8 pixels apart, and a
  diving octopus always rests on one. It shortlists the forty that score highest, and chooses the
  one that stands out most. Every pass keeps that verdict.
- **The shark names its strongest clue,** out of its findings on the edge, shade and texture of
  every part, and strikes exactly when one reaches 100%. Each meter is the strongest finding of its
  kind. A shade is only named darker or paler if it goes that way in green light.
- **A dive never holds more against the octopus than practice shows.** Practice is what the shark
  would say if it looked right at it, and every pass is scored at exactly that strongest clue. Where
  the shark chose the very place, its own verdict is the same. A dive earns no stars exactly when
  the shark strikes there, and nothing else ends it early. The other stars, and the choice of the
  closest call, follow the rules below.
- **The replay shows the picture that the shark judged,** which is practice's at that place, pixel
  for pixel, while the shark is in view. At each look it's in view, and the replay is on that pass.
  The lens that shows a clue close up is placed clear of the octopus and of the shark's ring.
- **Each of a trial's 32 readings is what practice shows for that design and place,** so trying a
  design again gives the same ones. The bands, the worst reading and the average's rounding follow
  the rules below.
- **A habitat's best never gets worse.** A trial becomes the best exactly when it's the first or
  beats the old one, unless it's recognized as an example. It's kept whole, with its design, and no
  other habitat's best changes.
- **No design has a loop,** and a saved one is checked each time that it's read. A new or moved
  wire, or a slip of a block into a wire, between real dots, is refused exactly when it would close
  one. The design is then unchanged. By Stet's experimental model of pages, the page keeps neither
  until it's been accepted.
- **An edit changes nothing else.** An accepted wire leaves its old input and takes the new one, a
  slip lays its two wires, and a removed block takes only its own knobs and wires.
- **A wire that's let go on a dot or a block goes there or nowhere.** Given the top dot and the top
  block under the pointer, it goes into that dot if it can, and otherwise into that block or
  nothing.
- **Bring back's list drops no design** when one is added, or when it's joined with another tab's.
  Once a best is marked as loaded, the next to come back is the last on the list that doesn't look
  just like it.

### Only tested

- **The skin.** Only tests check that the readings describe the patches, that the squares are drawn
  round them, how a knob or a reading becomes a signal, and that each block does what it says. They
  also check that no ground shows through the body, except on its soft rim.
- **The shark.** Its two scores, its measures of edge, shade and texture, and its sentences are
  tested. A bright yellow skin is spotted at all 28 resting places, on a seabed of each habitat.
- **Dives.** Tests check that the resting places are spread out, that the octopus is drawn in the
  judged picture, and that the canvas shows that picture once it has settled. They also cover the
  marks, narrow escapes, when stars are saved, and when a replay opens and closes.
- **Trials.** The average and the ranking of bests depend on adding up the readings, which is only
  tested. So are par, the differences from the best, calling a trial off, going to a reading's
  place, and keeping new seabeds apart from a trial's. So is telling which designs count as the
  same, or as examples.
- **Gestures.** Tests check which wire or slip a gesture asks for, and that a refusal leaves the
  board, the saved design, Undo and Redo as they were. They also cover finding what's under the
  pointer, if the board shows there at all, and a wire's jump to the nearest dot.
- **Going back.** Undo, saving and sharing between tabs are tested. So is that the buttons put your
  wiring on Bring back's list, that Load best marks it, that Bring back reaches all of it, and that
  saved wiring survives being replaced, whichever saves fail.
- **The rest.** The seabeds and all that's drawn are tested, and no example's wire goes through a
  block or along another source's wire. Each example gets across at least seven of eight test
  seabeds, and the design from the habitat before gets across none.

## The finer rules

### The board

- **Wires.** Drag from one dot to another, or choose one and then the other, by clicks or by Tab and
  Enter. Click a wire's right end to unplug it. An input with no wire has a knob. Wires go round the
  blocks, in their source's color, and one that finds no way round is drawn over them.
- **Blocks.** The board holds twelve. Drag one by its name, or Tab to that and use the arrow keys,
  with Shift for single pixels. However the board moves during a drag, the point that you took hold
  of is under the pointer at its next move and when you let go, so far as the board has room.
- **Letting go of a wire.** On a dot that can take it, a dragged wire goes where a click there would
  put it. Every dot shows, even a covered block's, and reaches 13 pixels from its middle. Elsewhere
  on a block, the wire goes to the top block's nearest dot that can take it. On bare board it jumps
  to the nearest such dot within 26 pixels. It lands on nothing where a dot that can't take it
  sticks out over the board or a lower block, and wherever the board isn't showing, as behind the
  seabed or a notice. A wire that was pulled out is then unplugged, and a new one is dropped.
- **Slipping a block in.** Take a new wire from a block's output, which shows a hint above the
  board, and hold Shift as you put it down on an input that has a wire. The block then feeds that
  input, and whatever fed it goes to the block's first input (In, Size, Base or A), in place of any
  wire there. A knob there keeps its setting. Shift makes no difference to any other wire, or on an
  empty input.
- **Loops.** A wire or a slip is refused whole if the finished wiring would have a loop. So a block
  can't be slipped into an input that it already feeds, even through other blocks. It can be slipped
  in ahead of the block that feeds its first input, since that wire is replaced.
- **The same design.** For dives, replays, trials and bests, a design is its blocks, by name, with
  their wires and the knobs that show. So moving a block changes nothing, and nor does a knob's
  setting once a wire covers it.

### Practice and dives

- **Practice.** Click the seabed, or use the arrow keys, to move the octopus. The meters are for the
  place where it comes to rest. Dives and **New ground** never use a trial's seabeds, or one that
  has been shown since the page was loaded.
- **The shark.** It gets only a grid of colors. It knows the shape of a resting octopus, but not
  where one is, so a rock or a decoy can fool it.
- **Passes.** Every pass shows practice's percentage, meters and sentence for its resting place.
  Only a strike at that very place ends the dive. If the shark chose any other spot, even the next
  one along, and even if it bit there, the pass reads "Unseen". Its report then adds the shark's own
  strongest clue at that spot. If the octopus's middle is inside the shark's ring, under 74 pixels
  from the spot, the report calls it a narrow escape, which is scored as any Unseen pass is.
- **Stars.** Getting across earns one. The others go by practice's strongest clue at all four
  resting places, whether or not the shark looked there: all under 80% for two, and all under 60%
  for three. They're saved at the shark's last look, or when you press **Skip**. Before that, a
  reload or a change of design or habitat calls off the dive, and it earns nothing.
- **The replay.** It opens on the closest call: the strike, or else the earliest of the highest
  passes. It lights the octopus and marks practice's strongest clue, while the shark's ring stays at
  the spot that it chose. **Hide marks** shows the bare skin, there and in practice, and **Practice
  here** keeps that seabed. A change to the design closes the replay.

### Trials

- **Readings.** A trial takes practice's strongest clue on the habitat's seabeds 1 to 8, at a dive's
  four resting places on each, and earns no stars. The 32 readings are counted in four bands: under
  60%, under 80%, under 100%, and the rest. Their average is rounded to one decimal, with halves
  going up. A tie for the worst goes to the earliest seabed, and then place. **Stop**, a dive, a
  reload, or a change of design or habitat calls a trial off, and nothing of it is kept.
- **The grid.** Each habitat's last grid stays until a reload, and is marked out of date while the
  design differs. A dive and its replay hide it. Choose a reading, by the pointer or by the arrow
  keys and Enter, to practice at that place. The strongest clue of the design on the board is then
  named and marked, until you move the octopus or change ground.
- **Best and par.** Each habitat keeps its best trial, with the design. Fewer readings at 100% or
  more wins, and then the lower total. A tie keeps the old one. A finished trial shows its
  differences from the best that any tab had saved when it ended. Par is the worked example's trial.
  No habitat's example is ever kept as a best, in any habitat, even if you wired it yourself. The
  first game's design is kept because the Stripes is still on its board.

### Going back, and saving

- **Undo.** A slip, **Load best** and one drag of a knob are each one step, and whatever leaves the
  board as it was leaves no step. Undo keeps only the last 1,000 steps, and each repeat of a held
  arrow key is a step. It forgets them all when the page is reloaded, or another tab changes the
  design.
- **Bring back.** Wiring of your own that **Show me**, **Clear** or **Load best** replaced is kept
  for good, and Bring back goes through it, newest first. After Load best it starts with the newest,
  other than the one on the board, and goes through the rest before it repeats any.
- **Tabs.** The browser keeps your design, your best stars and your best trials, for all its tabs.
  An edit in a tab that's out of date is dropped, and the newest design is shown.
- **Full storage.** The buttons work even when nothing can be saved. If there's no room for a copy
  of the wiring that they replace, the page says so, and saves no design over it, so a reload puts
  it back as it was last saved. Each edit tries again, and the first to find room saves both the
  copy and the new design. Wiring that another tab put away meanwhile then counts as the oldest.

## Limits

- Stet's pages are experimental, and the game has only been tried in Chromium.
- The shark can overlook a poor skin, which may then get across. Its stars still go by practice.
- An example can lose on an unlucky seabed. Of seeds 1 to 200, the Red crust's loses 13, the reef's
  12, and the others at most 2.
- An example with a spare or differently named block counts as your own.
- A slip needs a keyboard.
- A swipe that starts on a knob turns it. One on the seabed moves the octopus, as a right click
  does.
- Saved work that can't be read is set aside without a notice. If it was edited by hand, a best is
  believed without being tried again, and a design can have a wire at a dot that doesn't exist.
- A browser that's killed can lose the last minute of changes. If two tabs finish trials within a
  few milliseconds of each other, one result can be lost.
- If a tab's save of the design fails, and another tab then saves one, the first tab's design stays
  unsaved, with the notice, until it's reloaded.
- The Dismiss button on the notice of a failed save is hard to read.

## The code

| In site/src/ | What it has |
|-|-|
| rules/ | These are plain functions and their claims. Start with wiring, sensors, skin and shark. The three meanings of "the same design" are in design_sameness. |
| state/ | The edits are in workshop, Undo in history, and the saved design in saving. A drag goes from hand, through sight, to rules/landing. Dives are in sea, stars in record, and trials in trials. |
| views/ | This is the markup, with its styles. |
| drawing/ | This paints the canvases. |

The code calls a dot a *plug*, and Bring back's list the *shelf*. A *stretch* is the quarter of a
seabed that has one resting place. A *forecast* is what practice shows, and a pass's *verdict* is
what the shark made of the spot that it chose.

A module's tests are beside it, and share the helpers in player.tests and rules/samples.tests. Check
the game with `stet prove --thorough` and `stet test --thorough --scripts`, which needs Chromium.

The page uses Stet's look, icons, tabs, dialog, toasts, tooltips, shortcuts, extra/undo and
extra/data_table. It leaves out that table's `grid`, which selects blocks of cells and opens a whole
row, where here one click opens one reading. It leaves out extra/sortable, since blocks have no
order, and extra/zoomable, which pans by the same drag that lays a wire. It leaves out extra/panes,
since the seabed and the board have fixed shapes, and menus, since all eight blocks fit in a row of
buttons.
