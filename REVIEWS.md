# Reviews

## 2027-01-08, of c800a11

I found four small bugs, and none in slips, loops, the sensors, the shark, stars or a trial's readings.

### What I tried

All but the last of these used the built site, in Chromium.

- 1,347 random wires, moved wires and slips, starting from the reef example, by drag, clicks and
  Enter. All matched a separate model, including 217 that were refused for a loop. Undo and Redo gave
  back exactly the saved design each time.
- Escape, Undo and another tab's edit in the middle of a drag. A dive that's watched to its end,
  skipped, or called off from another tab. Taps on a phone's screen.
- Each example's trial against par, and the reef's 32 readings against practice. Stopping a trial,
  leaving its habitat, and trying twelve Spots, which takes 2 seconds.
- Replacing a design and getting it back, full storage, and saved text that's cut short or edited.
- Dives on seabeds 1 to 200 of each habitat, with its example, the earlier examples and six poor
  skins. The README's counts of the examples' losses are right.

### Bugs, worst first

1. **With full storage, Show me and Clear lose the player's wiring for good.** This is rare, since it
   takes a site whose storage is used up.
   - Input: on a new page, add a Blur and a Mix. Fill the site's localStorage under another key.
     Press Show me or Clear, and reload.
   - Right: the wiring is still on the board, or Bring back returns it. The README says that it's
     "kept for good".
   - Seen: the board has the example, or is empty, and Bring back is disabled. The page did say "Your
     changes couldn't be saved on this device". But the change was saved, and the old wiring was lost.
2. **Undo forgets all but the last 1,000 steps, without saying so.** Each repeat of a held arrow key on
   a knob is a step, so a keyboard player can use them up with half a minute of turning.
   - Input: on a new page, remove the Stripes. Turn Red's Amount up and down by 1,000 presses of the
     arrow keys. Undo as far as it goes.
   - Right: the Stripes comes back. The README says "Undo lasts until the page is reloaded, or another
     tab changes the design".
   - Seen: Undo is disabled after 1,000 steps, and the Stripes and its wire can't be got back.
3. **After Load best, Bring back can skip the newest wiring.** Nothing is lost.
   - Input: on a new page, set Red's Amount to 11, and Clear. Set it to 22, run a trial, and Clear. Set
     it to 33, and press Show me, Load best and Bring back.
   - Right: "Amount 33". The README says that Bring back goes "newest first".
   - Seen: "Amount 11", the oldest. The next press gives 33.
4. **The Dismiss button on the notice of a failed save can hardly be read.**
   - Input: as in 1, before the reload.
   - Right: a label that can be read, as on the other buttons.
   - Seen: near black (#121414) on dark blue (#123542).

### For the owner to decide

- **An example can become a best, by a change that does nothing.** Add an unwired Blur to the Sand
  flats example, or build the Dunes example with its block named "Blur 2". Each scores exactly par,
  and is kept. That follows the README's "blocks, by name", though it also says that an example is
  never kept, "even if you wired it yourself". Should these count as examples?
- **A touch screen with no keyboard can't slip a block in,** and still gets the hint to hold Shift.
  Should it have another way, or no hint?
- **Saved work that can't be read is set aside without a word.** With the saved design and bests cut
  short by hand, the page opens on the beginner's design and "No best yet". The design's old text stays
  in storage, where a player wouldn't find it. Should the page say so?

The README's other gaps did no harm that I saw. The shark stopped the six poor skins in all 7,200
dives. Just one of all the dives got across with a clue of 100% or more: the reef's example on seabed
127, at 110%. A hand-edited wire at a plug that doesn't exist didn't stop the page or a trial. Two
tabs that started trials together kept both bests, eight times out of eight.
