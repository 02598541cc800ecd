# Reviews

## 2027-01-08, of c800a11

I found four small bugs, and none in slips, loops, the sensors, the shark, stars or a trial's readings.

### What I tried

All but the last of these used the built site, in Chromium.

- 1,347 random wires, moved wires and slips, starting from the reef example, by drag, clicks and
  Enter. All matched a separate model, including 217 that were refused for a loop. Undo and Redo gave
  back exactly the saved design each time.
- Escape, Undo and another tab's edit in the middle of a drag. A dive that's watched to its end,
  skipped, or called off from another tab. Taps on a phone's screen.
- Each example's trial against par, and the reef's 32 readings against practice. Stopping a trial,
  leaving its habitat, and trying twelve Spots, which takes 2 seconds.
- Replacing a design and getting it back, full storage, and saved text that's cut short or edited.
- Dives on seabeds 1 to 200 of each habitat, with its example, the earlier examples and six poor
  skins. The README's counts of the examples' losses are right.

### Bugs, worst first

1. **With full storage, Show me and Clear lose the player's wiring for good.** This is rare, since it
   takes a site whose storage is used up.
   - Input: on a new page, add a Blur and a Mix. Fill the site's localStorage under another key.
     Press Show me or Clear, and reload.
   - Right: the wiring is still on the board, or Bring back returns it. The README says that it's
     "kept for good".
   - Seen: the board has the example, or is empty, and Bring back is disabled. The page did say "Your
     changes couldn't be saved on this device". But the change was saved, and the old wiring was lost.
2. **Undo forgets all but the last 1,000 steps, without saying so.** Each repeat of a held arrow key on
   a knob is a step, so a keyboard player can use them up with half a minute of turning.
   - Input: on a new page, remove the Stripes. Turn Red's Amount up and down by 1,000 presses of the
     arrow keys. Undo as far as it goes.
   - Right: the Stripes comes back. The README says "Undo lasts until the page is reloaded, or another
     tab changes the design".
   - Seen: Undo is disabled after 1,000 steps, and the Stripes and its wire can't be got back.
3. **After Load best, Bring back can skip the newest wiring.** Nothing is lost.
   - Input: on a new page, set Red's Amount to 11, and Clear. Set it to 22, run a trial, and Clear. Set
     it to 33, and press Show me, Load best and Bring back.
   - Right: "Amount 33". The README says that Bring back goes "newest first".
   - Seen: "Amount 11", the oldest. The next press gives 33.
4. **The Dismiss button on the notice of a failed save can hardly be read.**
   - Input: as in 1, before the reload.
   - Right: a label that can be read, as on the other buttons.
   - Seen: near black (#121414) on dark blue (#123542).

### For the owner to decide

- **An example can become a best, by a change that does nothing.** Add an unwired Blur to the Sand
  flats example, or build the Dunes example with its block named "Blur 2". Each scores exactly par,
  and is kept. That follows the README's "blocks, by name", though it also says that an example is
  never kept, "even if you wired it yourself". Should these count as examples?
- **A touch screen with no keyboard can't slip a block in,** and still gets the hint to hold Shift.
  Should it have another way, or no hint?
- **Saved work that can't be read is set aside without a word.** With the saved design and bests cut
  short by hand, the page opens on the beginner's design and "No best yet". The design's old text stays
  in storage, where a player wouldn't find it. Should the page say so?

The README's other gaps did no harm that I saw. The shark stopped the six poor skins in all 7,200
dives. Just one of all the dives got across with a clue of 100% or more: the reef's example on seabed
127, at 110%. A hand-edited wire at a plug that doesn't exist didn't stop the page or a trial. Two
tabs that started trials together kept both bests, eight times out of eight.

## 2027-01-08, of 9e01333

This second review looked where the first didn't. I found three small bugs, all in drags on the board.
One Undo takes back each of them, and none loses saved work. The code hasn't changed since the first
review, so its four bugs still stand.

### What I tried

All but the last two of these used the built site, in Chromium.

- Blocks that overlap, wires let go outside the board, and scrolling or a trial's end in the middle of
  a drag, in windows from 390 to 1,920 pixels wide. Swipes on a touch screen.
- Double clicks where one panel replaces another, a held Enter, the shortcuts after the focused button
  has gone and while How to play is open, the replay's scrubber, and Practice here against its pass.
- A design saved by the first version that saved any (fe62586), storage that the browser blocks, and a
  trial while the site is unreachable. Leaving the page and coming Back, during a trial and after
  another tab's work.
- 600 dives of the examples on seeds of up to 50 million, since a player's dives use seeds far above
  200. They lost 12. About 2,000 more dives used examples with up to three inputs changed.
- 600 random full boards, with overlapping blocks and knobs at 0 and 100, at the seabed's corners.
  Nothing panicked, every wire had a route, and every signal stayed in range.

### Bugs, worst first

1. **A wire that's dragged onto a block can go into another block beneath it, and replace that one's
   wire.** Two clicks pick the right block.
   - Input: press Clear, and add a Blur and a Threshold. Wire Darkness to the Blur's In. Drag the Blur
     into the board's bottom right corner, and then the Threshold, which covers it. Drag a wire from
     Redness right onto the Threshold's In dot.
   - Right: the Threshold reads "In Redness", since that's the dot that the wire was put on. The Blur
     keeps "In Darkness".
   - Seen: the Threshold still reads "In 50", though the wire is drawn to its dot. The hidden Blur reads
     "In Redness", and has lost its wire from Darkness.
   - A partial overlap does it too. With an Invert over the Blur and 40 pixels to its left, a wire
     that's let go on the Invert's preview goes into the Blur. Without the overlap it goes into the Invert.
2. **In a narrow window, a wire that's let go on the seabed goes into a block that's out of sight.**
   - Input: in a window of 960 by 620, choose The reef and Show me, and scroll to the bottom. The seabed
     now covers the board's top row. Pull the wire out of the Overlay's Depth, and let it go on the
     seabed, just right of its middle and about 55 pixels above its bottom edge.
   - Right: the wire is unplugged and nothing else changes, as at 1366 by 768.
   - Seen: the Blur behind the seabed changes from "In Redness" to "In Contrast", with no notice. The
     octopus turns red on the pebbles, and nothing in view says why.
3. **A dragged block parts from the pointer if the board moves, and is put down in the wrong place.**
   - Input: in a window of 820 by 1180, add a Blur, press Run trial, and be dragging the Blur when the
     trial ends. The README allows that: "moving a block changes nothing". Or, at 1280 by 600, turn the
     wheel to scroll down while dragging a block.
   - Right: the block's name stays under the pointer, as in any other drag.
   - Seen: the grid pushes the board down, and the Blur goes on 189 pixels below the pointer. After the
     wheel, the block is put down 120 pixels above it. Scrolling the board sideways does the same.

### For the owner to decide

- **On the reef, the shark often overlooks stripes that run the wrong way.** Take the reef's example,
  unplug the Stripes' Slant, and set it to 66. Of 40 dives (seeds 9 + 499,979 × n, for n from 1 to 40),
  13 got across with a clue of 100% or more, up to 233%. Slants of 31, 43 and 64 did much the same. The
  README allows it, and it earns just one star. Is one dive in three too often?
- **On a touch screen, a swipe to scroll also acts on whatever it starts on.** At 390 by 844, one that
  started on the Stripes' Size turned it from 24 to 88, which was saved. One that starts on the seabed
  moves the octopus and drops the chosen reading, as does a right click there. Should they only scroll?

## Since those reviews

The first review's bugs 1 and 3, and all three of the second's, are fixed. The owner has left the rest
as they are, and settled the questions:

- An example with a spare or differently named block counts as the player's own.
- A slip may need a keyboard, and its hint stays.
- Saved work that can't be read is set aside without a notice.
- The shark may overlook a poor skin, since that earns only one star.
- Swipes and right clicks stay as they are.
