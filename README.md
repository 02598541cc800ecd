# Wiring an Octopus Skin

A game for people who like image filters. An octopus senses six patches of ground round it. You wire
those readings through blurs, thresholds and pattern makers to its yellow, red and brown pigment,
and then send it over a seabed that it has never seen, while a shark looks for it.

    stet run --watch    # serves it at http://127.0.0.1:8080, and needs Node 22.15 or later

It's written in Stet, whose pages are experimental. It has only been tried in Chromium.

## How to play

- **Wire.** Drag from one dot to another, or click one and then the other. Tab and Enter work too.
  Click a wire's right end to unplug it. An input with no wire has a knob. The board holds twelve
  blocks, and **Show me** loads a worked example. Drag a block by its name, or Tab to that and use
  the arrow keys, with Shift for single pixels. Wires go round the blocks, in their source's color.
  One that finds no way round is drawn over them. However the board moves during a drag, the point of
  the block that you took hold of is under the pointer at its next move, and when you let go, so far
  as the board has room.
- **Let go.** A dragged wire that's let go on a dot that can take it goes where a click there would
  put it. Every dot shows, even a covered block's, and reaches 13 pixels from its middle. Elsewhere on
  a block, the wire goes to the block that's on top there, at its nearest dot that can take it. On bare
  board it jumps to the nearest such dot within 26 pixels. It lands on nothing where a dot that can't
  take it sticks out over the board or a lower block, and wherever the board isn't showing, as behind
  the seabed or a notice. One that was pulled out is then unplugged, and a new one is dropped.
- **Slip a block in.** Take a new wire from a block's output, and hold Shift as you put it down on an
  input that has a wire. The block then feeds that input, and whatever fed it goes to the block's
  first input (In, Size, Base or A), in place of any wire there. A knob there keeps its setting. It's
  one step to undo. A slip is refused whole if the finished wiring would have a loop, as it would if
  the block already fed that input, directly or through other blocks. A loop through the wire that
  the first input loses doesn't count, so a block can be slipped in ahead of the one that feeds it.
  Shift makes no difference to a wire from a sense, one that's started at an input or pulled out of
  one, or one that's put down on an input with no wire. A hint shows above the board while you hold a
  new wire from a block.
- **Go back.** One drag of a knob is one step, and whatever leaves the board as it was leaves no
  step. Undo keeps the last 1,000 steps, and each repeat of a held arrow key is a step. It forgets them
  all when the page is reloaded, or another tab changes the design. Wiring of your own
  that **Show me**, **Clear** or **Load best** replaced is kept for good, and **Bring back** goes
  through it, newest first. An edit in a tab that's out of date is dropped, and the newest design is
  shown.
- **Full storage.** The buttons work even when nothing can be saved. If there's no room for a copy of
  the wiring that they replace, the page says so, and saves no design over it, so a reload puts it back
  on the board as it was last saved. Each edit tries again, and the first one to find room saves both
  the copy and the new design. Wiring that another tab put away meanwhile then counts as the oldest.
- **Practice.** Click the seabed, or use the arrow keys, to move the octopus. The meters say what
  the shark would think if it looked right at the place where the octopus comes to rest.
- **Face the shark.** It passes four times, and strikes at a clue of 100%. Only a strike at the very
  place where the octopus lies ends a dive. Getting across earns one star. The other two go by
  practice's strongest clue at all four resting places, whether or not the shark looked there: all
  under 80% for two, and all under 60% for three. They're saved at the shark's last look, or when you
  press **Skip**. Before that, changing the design or the habitat, or reloading, calls off the dive,
  and it earns nothing.
- **Passes.** Every pass shows practice's percentage, meters and sentence for its resting place. It
  also reads "Unseen" unless the spot that the shark chose is that very place, and its report then
  gives the shark's own strongest clue, at the spot it chose, apart from those. The shark tries spots
  8 pixels apart, and in a dive the octopus always rests on one. The next spot along is a miss, even
  though the shark may bite there. If the octopus's middle is inside the shark's ring, under 74 pixels
  from its spot, the report calls it a narrow escape. It still reads "Unseen", and is scored the same.
- **Replay.** It opens on the strike, or else on the highest pass, the earliest of any that tie.
  It lights the octopus, and marks practice's strongest clue, which is the shark's own if it found the
  octopus. On an Unseen pass the shark's ring stays at the spot that it chose. **Hide marks** shows
  the bare skin. **Practice here** keeps that seabed. Any change to the design closes the replay.
- **Run trial.** It takes practice's strongest clue on the habitat's seabeds 1 to 8, at a dive's four
  resting places on each, and earns no stars. The 32 readings are counted in four bands: under 60%,
  under 80%, under 100%, and the rest. Their average is rounded to one decimal, halves up, and a tie
  for the worst goes to the earliest seabed, and then place. **Stop**, a dive, a reload, or a change
  of design or habitat calls a trial off, and nothing of it is kept. Each habitat's last grid stays
  until a reload, and is marked out of date while the design differs. A dive and its replay hide it.
- **Go and look.** Choose a reading, by the pointer or by the arrow keys and Enter, to practice at that
  place. The strongest clue of the design that's on the board is named and marked, until you move the
  octopus or change ground. Dives and **New ground** never use seabeds 1 to 8, or one that has been
  shown since the page was loaded.
- **Best and par.** Each habitat keeps its best trial, with the design. Fewer readings at 100% or more
  wins, and then the lower total. A tie keeps the old one. A finished trial shows its differences from
  the best that was saved when it ended, by any tab. Par is the worked example's trial. No habitat's
  example is ever kept as a best, in any habitat, even if you wired it yourself. **Load best** is one
  step to undo. **Bring back** then starts with your most recently replaced wiring, other than the one
  on the board, and goes through the rest before it repeats any.

For dives, replays and trials, a design is its blocks, by name, with their wires and the knobs that
show. So moving a block changes nothing, and nor does a knob's setting once a wire covers it.

Each of the six habitats needs one more idea than the last, and all are open from the start. One
design serves them all. The browser keeps it, your best stars and your best trials. A browser that's
killed can lose the last minute of changes.

## Limits

- An example with a spare or differently named block counts as your own.
- A slip needs a keyboard.
- Saved work that can't be read is set aside without a notice.
- A swipe that starts on a knob turns it. One on the seabed moves the octopus, as a right click does.
- The Dismiss button on the notice of a failed save is hard to read.
- If a tab's save of the design fails, and another tab then saves one, the first tab's design stays
  unsaved, with the notice, until it's reloaded.

## The rules that it keeps

The proofs cover the game's rules, and hardly any of the page round them. So throughout, it's only
tested that the page gives a rule the current design, seabed and place, and then shows and saves its
answer. It's also only tested that nothing crashes or hangs, and that a dive's four resting places are
spread across the seabed.

**The skin uses only what its sensors report, never the ground beneath it.**
- Proved, for every design: if the six 28 by 28 patches round two places look the same, on one seabed
  or on two, the readings and the skin are the same. No ground beneath, between or beyond the patches
  counts, and nor does the place itself. Drawing the octopus changes no pixel outside a circle round
  its middle, in any pose, and nothing inside that circle is sensed. Outside it, the picture that the
  shark gets is the bare seabed.
- Only tested: that the readings describe the patches truly, that the squares are drawn round them,
  and that no ground shows through the body, except on its soft rim.

**Each block's signal follows from the final signals at its inputs.**
- Proved, for every design, and for the pigments too. Two designs with the same blocks, knobs and
  wires give the same signals, in whatever order they were added and wired.
- Only tested: that each block does what it says, and how a knob or a reading becomes a signal.

**The shark decides from the picture alone, and names its strongest clue.**
- The shark is given a grid of colors, and can reach nothing else. It knows the shape of a resting
  octopus, but isn't told where one is, so it can be fooled by a rock or a decoy.
- Proved: at the spot it chose, it has a finding on the edge, shade and texture of every part. The
  clue that it names is one of those, and none is stronger. It strikes exactly when one reaches 100%.
  Every pass of a dive keeps the verdict that the shark gave from the picture, wherever it
  looked. Each meter's value is the strongest finding of its kind. A difference in shade is only
  named darker or paler if it goes that way in green light.
- Only tested: how it measures edge, shade and texture, including that difference, and the sentences
  that it puts them in.

**The shark's search skips no place where a diving octopus can rest.**
- Proved: every pass is on a grid of places 8 pixels apart, and the shark scores the outline at all
  of them. It shortlists forty, and no place that's left out scores higher than any of those. It
  chooses one from the shortlist, and none there stands out more.
- Only tested: the two scores themselves, and so that a poor skin is found. A bright yellow one is
  spotted at all 28 resting places, on a seabed of each habitat. The shark can still overlook a poor
  skin on a pass. It may then get across, but its stars still go by practice.

**A dive never holds more against the octopus than practice shows at the same place.**
- Proved, for every design and seabed: practice's verdict is what the shark would say if it looked
  right at the resting octopus. Every pass is scored at exactly that verdict's strongest clue. Where
  the shark chose the very place, its own verdict is the same. A look anywhere else never ends the dive.
- Only tested: that the meters show that verdict, and that the picture on show, once the octopus has
  settled, is the one that was judged.

**A second or third star is earned exactly when the octopus gets across and practice bears it out.**
- Proved, for every design and seabed: a dive earns at least two stars exactly when the octopus isn't
  spotted and practice's strongest clue is under 80% at all four resting places, and three exactly
  when that holds for 60%. It stops early only when the octopus is spotted, and earns no stars exactly
  when it's spotted. Its closest call is the strike, or else the earliest of its highest passes.
- Only tested: that the page shows those stars, saves them at the shark's last look, and opens the
  replay on the closest call.

**The replay shows the picture that the shark judged.**
- Proved: each pass keeps the picture that its verdict came from, which is practice's picture at that
  place. The replay uses that picture, pixel for pixel, for as long as the shark is in view.
  At each look the shark is in view, and the replay is on that pass.
- Only tested: that the octopus is drawn in that picture, that the canvas is painted with it, that the
  marks lie on the named part, that a narrow escape is a miss inside the ring, and that a change to
  the design closes the replay.

**Every reading of a trial is what practice shows for the tried design at that place.**
- Proved, for every design and habitat: a trial that's run has 32 readings, and each is practice's
  strongest clue at its resting place on its seabed. The bands are counted at 60%, 80% and 100%, the
  worst is the earliest of the highest, and the average is rounded to the nearest tenth, with a half
  going up. Designs that count as the same put the same pigments on the skin, anywhere.
- Only tested: adding up the readings, on which both the average and the ranking of bests depend. So
  are the differences from the best, calling a trial off, which designs count as the same, that
  choosing a reading goes to its place, and that new seabeds are never a trial's.

**A habitat's best never gets worse, and its design, tried again, gives exactly its 32 readings.**
- Proved: a finished trial becomes the best exactly when it's the habitat's first or beats the old
  best, unless its design is recognized as an example. To beat it takes fewer readings at 100% or more,
  or as many and a lower total. Otherwise the old best stays. A best is kept whole, with its design,
  and no other habitat's changes. Two trials of one design in one habitat have the same readings.
- Only tested: recognizing the examples, that par is their trial, and that the best is saved, read
  back and shared between tabs. A saved best isn't tried again as it's read, so one that was edited
  by hand is believed. Browsers don't lock their storage, so if two tabs finish trials within a few
  milliseconds of each other, one result can be lost.

**A wire that would close a loop is refused, leaving the design unchanged.**
- Proved: no design has a loop. A wire from an output to an input, whether it's new or moved, is
  refused exactly when it would close one. The design is then as it was, with a moved wire still in
  its old socket. A wire that's accepted leaves its old socket and takes the new one, and changes no
  other wire, knob or block. (A slip lays two, and has its own rule below.)
- Proved, by Stet's experimental model of pages: the page doesn't keep a wire or a slip until it's
  been accepted. That it then keeps the right design is only tested.
- Checked at run time: a saved design is checked for loops each time that it's read. One that was
  edited by hand can still have a wire at a plug that doesn't exist.
- Only tested: that a drag or a click asks for the right wire, and that a refused one leaves the
  board, the saved design, Undo and Redo as they were.

**A wire that's let go on a dot or a block goes to the one that shows there, or to none.**
- Proved, for every design: given the top dot and the top block under the pointer, the wire goes into
  that dot if it can take it. Otherwise it goes into that block or into nothing.
- Only tested: finding that dot and block, that the wire does go into the block, at its nearest dot,
  the jump on bare board, and that it lands on nothing where the board isn't showing.

**A slip changes no wire but those at its two inputs, and no knob or block.**
- Proved, for every design: after a slip the block feeds the input, the input's old source feeds the
  block's first input, and every other wire, knob and block is as it was. A slip of a block into a
  wire between two real plugs is refused exactly when those wires would have a loop. The design is
  then as it was.
- Only tested: which gestures ask for a slip, that one Undo returns exactly the design from before it
  and Redo the one after, that it's saved, its effect on dives, replays and trials, and the hint.

**Wiring of your own that Show me, Clear or Load best replaced can be brought back.**
- Proved: adding a design to Bring back's list drops none that was on it. Once a best is marked as
  loaded, the next to come back is the last one on the list that doesn't look just like it. Joining
  the list with another tab's drops no design from either.
- Only tested: that those buttons add your wiring to the list, that Load best marks it, and that Bring
  back reaches all of it, newest first. So is saving, including that wiring which was saved survives
  being replaced, whichever saves fail.

It's also proved that removing a block changes no other block, and no knob or wire but its own, and
that the lens that shows a clue close up is placed clear of the octopus and of the shark's ring.

The seabeds, the gestures, saving and the rest of what's drawn are only tested, including that no
wire of an example goes through a block or along another source's wire. So is the balance: each
worked example gets across at least seven of eight test seabeds, and the design from the habitat
before gets across none. An example can still lose on an unlucky seabed: of seabeds 1 to 200, the
Red crust example loses 13, the reef's 12, and the others at most 2.

## The code

| In site/src/ | |
|-|-|
| rules/ | Plain functions and their claims. Start with wiring, sensors, skin and shark. |
| state/ | The design, the dive, the stars, the trials, and what the pointer is holding. |
| views/ | The markup, with its styles. |
| drawing/ | What's painted on the canvases. |

Check it with `stet prove --thorough` and `stet test --thorough --scripts`. The page's tests need
Chromium.

The page uses Stet's look, icons, tabs, dialog, toasts, tooltips, shortcuts, extra/undo and
extra/data_table. The readings move by that table's rules for keys, but it leaves out its `grid`,
which selects blocks of cells and opens a whole row, where here one click opens one reading. It
leaves out extra/sortable, since blocks are placed freely and have no order, and extra/zoomable,
which pans by the same drag that lays a wire. It leaves out extra/panes, since the seabed and the
board have fixed shapes, and menus, since all eight blocks fit in a row of buttons.
