# Wiring an Octopus Skin

A game for people who like image filters. An octopus senses six patches of ground round it. You wire
those readings through blurs, thresholds and pattern makers to its yellow, red and brown pigment,
and then send it over a seabed that it has never seen, while a shark looks for it.

    stet run --watch    # serves it at http://127.0.0.1:8080, and needs Node 22.15 or later

It's written in Stet, whose pages are experimental. It has only been tried in Chromium.

## How to play

- **Wire.** Drag from one dot to another, or click one and then the other. Tab and Enter work too.
  Click a wire's right end to unplug it. An input with no wire has a knob. The board holds twelve
  blocks, and **Show me** loads a worked example, which Undo takes back.
- **Practice.** Click the seabed, or use the arrow keys, to move the octopus. The meters say what
  the shark would think if it looked right at the place where the octopus comes to rest.
- **Face the shark.** It passes four times, and strikes at a clue of 100%. Getting across earns one
  star, staying under 80% two, and under 60% three. A pass at which the shark looks at the wrong
  spot isn't held against you.
- **Replay.** The replay marks the edge, shade or texture that the shark named. **Practice here**
  keeps that seabed. Any change to the design closes the replay, or calls off a dive.

Each of the six habitats needs one more idea than the last, and all are open from the start. One
design serves them all. The browser keeps it, and your best stars.

## The rules that it keeps

**The skin uses only what its sensors report, never the ground beneath it.**
- Proved: drawing the octopus changes no pixel outside a circle round its middle, in any pose. Two
  seabeds that differ only inside that circle give the same readings and the same skin, for every
  design.
- Only tested: that the readings describe the patches truly, and that each block does what it says.

**The shark decides from the picture alone, and names its strongest clue.**
- `shark.look` is a pure function whose only argument is a grid of colors. It knows the shape of a
  resting octopus, but isn't told where one is, so it can be fooled by a rock or a decoy.
- Proved: the clue that it names is one that it found at the spot it chose, and it found none
  stronger there. It strikes exactly when one of those clues reaches 100%.
- Only tested: how it chooses the spot, and how it measures edge, shade and texture.

**A wire that would close a loop is refused, leaving the design unchanged.**
- Proved: no design has a loop. A wire from an output to an input is refused exactly when it would
  close one, and the design is then as it was. A wire that's accepted changes no other wire, knob or
  block. A saved design is checked for loops each time that it's read.
- Only tested: that a refused wire leaves nothing to undo, and that one which was being moved goes
  back to its old socket.

It's also proved that a dive stops early only when the octopus is spotted, that it earns no stars
exactly when the octopus is spotted, and that at each of the shark's looks the replay has the octopus
lying flat where it was judged.

The seabeds, the gestures, saving and all that's drawn are only tested. So is the balance: each
worked example gets across at least seven of eight trial seabeds, and the design from the habitat
before gets across none. An example can still lose on an unlucky seabed.

## The code

| In site/src/ | |
|-|-|
| rules/ | Plain functions and their claims. Start with wiring, sensors, skin and shark. |
| state/ | The design, the dive, the stars, and what the pointer is holding. |
| views/ | The markup, with its styles. |
| drawing/ | What's painted on the canvases. |

Check it with `stet prove --thorough` and `stet test --thorough --scripts`. The page's tests need
Chromium.

The page uses Stet's look, icons, tabs, dialog, toasts, tooltips, shortcuts and extra/undo. It leaves
out extra/sortable, since blocks are placed freely and have no order, and extra/zoomable, which pans
by the same drag that lays a wire. It leaves out extra/panes, since the seabed and the board have
fixed shapes, and menus, since all eight blocks fit in a row of buttons.
