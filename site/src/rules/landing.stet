// Which plug a dragged wire goes into when it's let go.
import ./design { Design }
import ./layout { Spot }
import ./plugs { Plug, plugs_of, wire_between }
import ./wiring { NodeId, node_count }

// A wire that's let go on bare board within this many pixels of a plug jumps to it.
const snap_distance = 26

// What's on top at some point. Cards are drawn in the order of their ids, and every plug is drawn
// over them all. So `over` is the top card beneath a plug, which needn't be its own.
pub type Sight = no_board | bare_board | card(NodeId) | plug(plug: Plug, over: NodeId?)

// Where the end of a wire is being held, and what shows there.
pub data LooseEnd { spot: Spot, seen: Sight }

// `anchor` is the plug at the wire's other end.
pub fn plug_for(design: Design, anchor: Plug, end: LooseEnd) -> Plug? {
  claim if end.seen is :plug(top, _) and wire_between(anchor, top) is not none { result == top }

  // On a plug or a card, a wire goes to that very plug or card, or to nothing.
  claim if result is some(plug) {
    match end.seen {
      :no_board => false
      :bare_board => true
      :card(card) => plug.node() == card
      :plug(top, card) => plug == top or plug.node() == card
    }
  }

  match end.seen {
    :no_board => none
    :bare_board => nearest_in_reach(design, anchor, end.spot)
    :card(card) => nearest_on(card, design, anchor, end.spot)
    :plug(top, _) if wire_between(anchor, top) is not none => top

    // A plug that can't take the wire hides the board, where it sticks out over that.
    :plug(_, none) => none

    // It also hides a card that's lower than its own, but counts as part of any other.
    :plug(top, some(card)) if card < top.node() => none
    :plug(_, some(card)) => nearest_on(card, design, anchor, end.spot)
  }
}

fn nearest_on(card: NodeId, design: Design, anchor: Plug, at: Spot) -> Plug? {
  nearest(plugs_of(design, card), design, anchor, at)?.plug
}

fn nearest_in_reach(design: Design, anchor: Plug, at: Spot) -> Plug? {
  all = List.filled_by(node_count, id => NodeId(id)).flat_map(id => plugs_of(design, id))
  found = try nearest(all, design, anchor, at)
  if found.square_distance <= snap_distance * snap_distance { found.plug } else { none }
}

data Candidate { plug: Plug, square_distance: Int }

// The nearest of these plugs that can take the wire.
fn nearest(among: [Plug], design: Design, anchor: Plug, at: Spot) -> Candidate? {
  claim if result is some(found) { among.has(found.plug) }

  var candidates = List<Candidate>()
  for plug in among {
    if wire_between(anchor, plug) is none { continue }
    spot = layout.spot_of(design, plug) else continue
    square_distance = (spot.x - at.x).pow(2) + (spot.y - at.y).pow(2)
    candidates.push(Candidate { plug, square_distance })
  }

  candidates.min_by(candidate => candidate.square_distance)
}
