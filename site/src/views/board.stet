// The wiring board, with the senses on the left and the pigments on the right.
import ../rules/design { Design }
import ../rules/layout { Spot, board_height, board_width }
import ../rules/nodes { Node }
import ../rules/wiring { NodeId, Socket, node_count }
import ../state/hand
import ./node { NodeCard }

pub view Board() {
  // The node that the pointer or the focus came to last. Its wires stand out from the rest.
  var traced: NodeId? = none

  <p class="sideways">
    "The board scrolls sideways. Tap one dot, and then the other, to lay a wire."
  </p>
  <div class="scroller">
    <div
      class="board"
      role="group"
      aria-label="Wiring board"
      tabindex="-1"
      style.width="{board_width}px"
      style.height="{board_height}px"
      on.pointermove={hand.move_pointer(event)}
      on.pointerup={
        hand.release_pointer(event)
        if event.target_is_self { hand.let_go() }
      }
      on.pointercancel={hand.cancel_pointer(event)}
    >
      <svg width={board_width} height={board_height}>
        for to, from in hand.shown.wiring.wires key to {
          <g class.traced={@traced == from or @traced == to.node}>
            <Wire design={hand.shown} from={from} to={to}/>
          </g>
        }
      </svg>
      if hand.shown.blocks.size < 2 {
        <p class="how">
          "Drag from one dot to another to lay a wire. Click a wire's right end to unplug it."
        </p>
      }
      for id in 0..node_count {
        <NodeCard
          design={hand.shown}
          id={id}
          on.pointerover={@traced = id}
          on.pointerout={if @traced == id { @traced = none }}
          on.focusin={@traced = id}
          on.focusout={if @traced == id { @traced = none }}
        />
      }
      <svg class="loose" width={board_width} height={board_height}><HeldWire/></svg>
    </div>
  </div>
}

view Wire(design: Design, from: NodeId, to: Socket) {
  start = layout.spot_of(design, :output(from)) else return
  end = layout.spot_of(design, :input(to)) else return

  <Cable start={start} end={end} color={color_of(design.node(from))}/>
}

view HeldWire() {
  wire = hand.loose_wire else return
  fixed = layout.spot_of(hand.shown, wire.anchor) else return
  free = wire.end else return
  (start, end) = if wire.anchor is :output(_) { (fixed, free) } else { (free, fixed) }

  <Cable start={start} end={end} color="#ffffff"/>
}

view Cable(start: Spot, end: Spot, color: Literal) {
  bend = max((end.x - start.x).abs() / 2, 40)

  <path
    class="cable"
    stroke={color}
    d="M {start.x} {start.y} C {start.x + bend} {start.y} {end.x - bend} {end.y} {end.x} {end.y}"
  />
}

fn color_of(source: Node?) -> Literal {
  match source {
    some(:sense(:yellowness)) => "#f2c744"
    some(:sense(:redness)) => "#f2695c"
    some(:sense(:darkness)) => "#b98a64"
    some(:sense(_)) => "#8fa8ff"
    else => "#4fd8cc"
  }
}
