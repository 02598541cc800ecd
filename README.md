# Wiring an Octopus Skin

A game for people who like image filters. An octopus senses six patches of ground round it. You wire
those readings through blurs, thresholds and pattern makers to its yellow, red and brown pigment,
and then send it over a seabed that it has never seen, while a shark looks for it.

    stet run --watch    # serves it at http://127.0.0.1:8080, and needs Node 22.15 or later

It's written in Stet, whose pages are experimental. It has only been tried in Chromium.

## How to play

- **Wire.** Drag from one dot to another, or click one and then the other. Tab and Enter work too.
  Click a wire's right end to unplug it. An input with no wire has a knob. The board holds twelve
  blocks, and **Show me** loads a worked example, which Undo takes back.
- **Practice.** Click the seabed, or use the arrow keys, to move the octopus. The meters say what
  the shark would think if it looked right at the place where the octopus comes to rest.
- **Face the shark.** It passes four times, and strikes at a clue of 100%. Getting across earns one
  star, staying under 80% two, and under 60% three.
- **When a pass counts.** A pass counts exactly when the spot that the shark chose is the very place
  where the octopus lies. Its three meters, its clue and its part are then those that practice finds
  there. Any other pass reads "Unseen", costs no star, and gives the shark's strongest clue at the
  spot it chose. The shark tries spots 8 pixels apart, and in a dive the octopus always rests on one.
  The next spot along is a miss, even though it overlaps the octopus and the shark may bite there.
- **Replay.** On a pass that counts, the replay marks the edge, shade or texture that the shark
  named. **Practice here** keeps that seabed. Any change to the design closes the replay, or calls
  off a dive.

Each of the six habitats needs one more idea than the last, and all are open from the start. One
design serves them all. The browser keeps it, and your best stars.

## The rules that it keeps

**The skin uses only what its sensors report, never the ground beneath it.**
- Proved: drawing the octopus changes no pixel outside a circle round its middle, in any pose. Two
  seabeds that differ only inside that circle give the same readings and the same skin, for every
  design.
- Only tested: that the readings describe the patches truly, and that each block does what it says.

**The shark decides from the picture alone, and names its strongest clue.**
- `shark.look` is a pure function whose only argument is a grid of colors. It knows the shape of a
  resting octopus, but isn't told where one is, so it can be fooled by a rock or a decoy.
- Proved: the clue that it names is one that it found at the spot it chose, and it found none
  stronger there. It strikes exactly when one of those clues reaches 100%. Every pass of a dive
  keeps the verdict that the shark gave from the picture, whether or not it counts.
- Only tested: how it chooses the spot, and how it measures edge, shade and texture.

**A dive never holds more against the octopus than practice shows at the same place.**
- Proved, for every design and seabed: no pass is scored higher than practice's strongest clue at
  that resting place. A pass that counts has exactly practice's verdict, with its clues, its part and
  its place. A look right at the octopus counts in full, and a pass that doesn't count scores zero
  and never ends the dive early.
- Only tested: that the two panels show those verdicts, that the replay's marks lie on the named
  part, and that the shark finds a poor skin. It can overlook one on a pass.

**A wire that would close a loop is refused, leaving the design unchanged.**
- Proved: no design has a loop. A wire from an output to an input is refused exactly when it would
  close one, and the design is then as it was. A wire that's accepted changes no other wire, knob or
  block. A saved design is checked for loops each time that it's read.
- Only tested: that a refused wire leaves nothing to undo, and that one which was being moved goes
  back to its old socket.

It's also proved that a dive stops early only when the octopus is spotted, that it earns no stars
exactly when the octopus is spotted, and that at each of the shark's looks the replay has the octopus
lying flat where it was judged.

The seabeds, the gestures, saving and all that's drawn are only tested. So is the balance: each
worked example gets across at least seven of eight trial seabeds, and the design from the habitat
before gets across none. An example can still lose on an unlucky seabed.

## The code

| In site/src/ | |
|-|-|
| rules/ | Plain functions and their claims. Start with wiring, sensors, skin and shark. |
| state/ | The design, the dive, the stars, and what the pointer is holding. |
| views/ | The markup, with its styles. |
| drawing/ | What's painted on the canvases. |

Check it with `stet prove --thorough` and `stet test --thorough --scripts`. The page's tests need
Chromium.

The page uses Stet's look, icons, tabs, dialog, toasts, tooltips, shortcuts and extra/undo. It leaves
out extra/sortable, since blocks are placed freely and have no order, and extra/zoomable, which pans
by the same drag that lays a wire. It leaves out extra/panes, since the seabed and the board have
fixed shapes, and menus, since all eight blocks fit in a row of buttons.
