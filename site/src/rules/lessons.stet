// What each habitat teaches, and a design that gets across it.
import ./design { Design, pigment_socket, sense_id }
import ./layout
import ./nodes { BlockKind, Percent, Pigment, Sense }
import ./seabed { Habitat }
import ./wiring { NodeId, Socket }

pub table advice(habitat: Habitat) -> Str {
  :sand    => "Hide the octopus before the shark comes. The sand changes color as it goes, so wire Redness to Red, and Darkness to Brown."
  :dunes   => "Each sensor colors one wedge of skin, and on a slope the seams show. Blur them away."
  :ripples => "Make Stripes that follow the ground's Slant, and Overlay them on its Darkness."
  :pebbles => "Pebbles run no way in particular. Try Spots, sized by Grain and as deep as Contrast."
  :crust   => "These blotches are red, and hard at the edges. A Threshold can harden a Mottle."
  :reef    => "Four grounds, one skin. Let Streaks and Redness choose the pattern, through a Mix."
}

// The design that a new player finds. It's gaudy, and has one wire right.
pub fn first_design() -> Design {
  var design = Design()
  stripes = add(edit design, :stripes, 2, 2, [:knob(24), :knob(50)])
  paint(edit design, :sense(:yellowness), :knob(45), stripes)
  design
}

pub fn worked_example(habitat: Habitat) -> Design {
  var design = Design()
  match habitat {
    :sand => paint(edit design, :sense(:yellowness), :sense(:redness), :sense(:darkness))
    :dunes => wire_for_dunes(edit design)
    :ripples => wire_for_ripples(edit design)
    :pebbles => wire_for_pebbles(edit design)
    :crust => wire_for_crust(edit design)
    :reef => wire_for_reef(edit design)
  }

  design
}

// Whether a design is just as Clear, Show me or a first visit gives it, and so needn't be kept for
// Bring back. The comparison is the strictest, since even moving a block is the player's work.
pub fn is_untouched(design: Design) -> Bool {
  design == Design()
    or design == first_design()
    or Habitat.all.any(habitat => design == worked_example(habitat))
}

// Whether a design is some habitat's example, and so can't be a best. The comparison is the
// loosest, since moving a block doesn't make the example's readings the player's own.
pub fn works_like_an_example(design: Design) -> Bool {
  Habitat.all.any(habitat => design.works_like(worked_example(habitat)))
}

fn wire_for_dunes(edit design: Design) {
  brown = add(edit design, :blur, 2, 2, [:sense(:darkness), :knob(90)])
  paint(edit design, :sense(:yellowness), :sense(:redness), brown)
}

fn wire_for_ripples(edit design: Design) {
  stripes = add(edit design, :stripes, 1, 2, [:sense(:grain), :sense(:slant)])
  brown = add(edit design, :overlay, 3, 2, [:sense(:darkness), stripes, :sense(:contrast)])
  paint(edit design, :sense(:yellowness), :sense(:redness), brown)
}

fn wire_for_pebbles(edit design: Design) {
  spots = add(edit design, :spots, 1, 2, [:sense(:grain)])
  brown = add(edit design, :overlay, 3, 2, [:sense(:darkness), spots, :sense(:contrast)])
  paint(edit design, :sense(:yellowness), :sense(:redness), brown)
}

fn wire_for_crust(edit design: Design) {
  mottle = add(edit design, :mottle, 0, 2, [:sense(:grain)])
  blotches = add(edit design, :threshold, 1, 2, [mottle, :knob(50)])
  red = add(edit design, :overlay, 3, 1, [:sense(:redness), blotches, :sense(:contrast)])
  paint(edit design, :sense(:yellowness), red, :sense(:darkness))
}

// Streaks choose between stripes and spots, and redness moves the pattern from brown to red.
fn wire_for_reef(edit design: Design) {
  redness = add(edit design, :blur, 1, 0, [:sense(:redness), :knob(100)])
  is_crust = add(edit design, :threshold, 2, 0, [redness, :knob(18)])
  is_rippled = add(edit design, :threshold, 0, 2, [:sense(:streaks), :knob(50)])
  spots = add(edit design, :spots, 0, 0, [:sense(:grain)])
  stripes = add(edit design, :stripes, 0, 1, [:sense(:grain), :sense(:slant)])
  pattern = add(edit design, :mix, 1, 2, [spots, stripes, is_rippled])
  marked = add(edit design, :overlay, 2, 2, [:sense(:darkness), pattern, :sense(:contrast)])
  brown = add(edit design, :mix, 3, 2, [marked, :sense(:darkness), is_crust])
  mottle = add(edit design, :mottle, 1, 1, [:sense(:grain)])
  blotches = add(edit design, :threshold, 2, 1, [mottle, :knob(50)])
  crust = add(edit design, :mix, 3, 0, [:knob(4), :knob(59), blotches])
  red = add(edit design, :mix, 3, 1, [:sense(:redness), crust, is_crust])
  paint(edit design, :sense(:yellowness), red, brown)
}

type Feed = sense(Sense) | block(NodeId) | knob(Percent)

fn add(edit design: Design, kind: BlockKind, column: Int, row: Int, feeds: [Feed]) -> Feed {
  id = design.add(kind, layout.slot(column, row)) else panic("an example fits on the board")
  for input, feed in feeds { plug(edit design, feed, Socket { node: id, input }) }
  :block(id)
}

fn paint(edit design: Design, yellow: Feed, red: Feed, brown: Feed) {
  plug(edit design, yellow, pigment_socket(:yellow))
  plug(edit design, red, pigment_socket(:red))
  plug(edit design, brown, pigment_socket(:brown))
}

fn plug(edit design: Design, feed: Feed, socket: Socket) {
  from = match feed {
    :sense(sense) => sense_id(sense)
    :block(id) => id
    :knob(setting) => return design.set_knob(socket, setting)
  }

  design.connect(from, socket) catch _ { panic("an example's wires are sound") }
}
