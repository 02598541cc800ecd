// The round button at which a wire begins or ends.
import ../rules/design { Design }
import ../rules/layout { Area }
import ../rules/plugs { Plug }
import ../rules/wiring { NodeId }
import ../state/hand
import ./wire

// `area` is that of the node that it's drawn in.
pub view PlugButton(design: Design, plug: Plug, area: Area) {
  spot = layout.spot_of(design, plug) else return
  source = source_at(design, plug)

  // The empty `on.pointermove` is needed. With both handlers, the button keeps hold of the pointer
  // wherever it's dragged, and the moves and the release bubble up to the board.
  <button
    class="plain plug"
    class.wired={source is not none}
    class.inviting={hand.accepts(plug)}
    class.landing={hand.landing_plug == plug}
    aria-label={label_of(design, plug)}
    aria-pressed={hand.loose_wire?.anchor == plug}
    data-input={if plug is :input(socket) { some(socket.input) } else { none }}
    style.color={source.map(id => wire.color_of(id))}
    style.left="{spot.x - area.x}px"
    style.top="{spot.y - area.y}px"
    on.pointerdown={hand.press_plug(plug, event)}
    on.pointermove={}
    on.click={hand.click_plug(plug, event)}
  ></button>
}

// Where the wire at a plug comes from, if it has one.
fn source_at(design: Design, plug: Plug) -> NodeId? {
  match plug {
    :output(id) => if design.wiring.wires.any((_, from) => from == id) { id } else { none }
    :input(socket) => design.source(socket)
  }
}

fn label_of(design: Design, plug: Plug) -> Text {
  match plug {
    :output(id) => "From {design.title(id)}"
    :input(socket) => "To {design.title(socket.node)} {design.input(socket)?.title else ""}"
  }
}
