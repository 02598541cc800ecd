// The round button at which a wire begins or ends.
import ../rules/design { Design }
import ../rules/layout { Area, Plug }
import ../state/hand

// `area` is that of the node that it's drawn in.
pub view PlugButton(design: Design, plug: Plug, area: Area) {
  spot = layout.spot_of(design, plug) else return

  <button
    class="plain plug"
    class.wired={is_wired(design, plug)}
    class.inviting={hand.accepts(plug)}
    class.landing={hand.landing == plug}
    aria-label={label_of(design, plug)}
    aria-pressed={hand.loose_wire?.anchor == plug}
    style.left="{spot.x - area.x}px"
    style.top="{spot.y - area.y}px"
    on.pointerdown={hand.press_plug(plug, event)}
    on.pointermove={}
    on.click={hand.click_plug(plug, event)}
  ></button>
}

fn is_wired(design: Design, plug: Plug) -> Bool {
  match plug {
    :output(id) => design.wiring.wires.any((_, from) => from == id)
    :input(socket) => design.source(socket) is not none
  }
}

fn label_of(design: Design, plug: Plug) -> Text {
  match plug {
    :output(id) => "From {design.title(id)}"
    :input(socket) => "To {design.title(socket.node)} {design.input(socket)?.title else ""}"
  }
}
