// The wiring board, with the senses on the left and the pigments on the right.
import ../rules/design { Design }
import ../rules/layout { Spot, board_height, board_width }
import ../rules/nodes { Node }
import ../rules/wiring { NodeId, Socket, node_count }
import ../state/workshop
import ./node { NodeCard }

pub view Board() {
  <div class="scroller">
    <div
      class="board"
      role="group"
      aria-label="Wiring board"
      tabindex="-1"
      style.width="{board_width}px"
      style.height="{board_height}px"
    >
      <svg width={board_width} height={board_height}>
        for to, from in workshop.design.wiring.wires key to {
          <Wire design={workshop.design} from={from} to={to}/>
        }
      </svg>
      for id in 0..node_count { <NodeCard design={workshop.design} id={id}/> }
    </div>
  </div>
}

view Wire(design: Design, from: NodeId, to: Socket) {
  start = layout.output_spot(design, from) else return
  end = layout.socket_spot(design, to) else return

  <Cable start={start} end={end} color={color_of(design.node(from))}/>
}

view Cable(start: Spot, end: Spot, color: Literal) {
  bend = max((end.x - start.x).abs() / 2, 40)

  <path
    class="cable"
    stroke={color}
    d="M {start.x} {start.y} C {start.x + bend} {start.y} {end.x - bend} {end.y} {end.x} {end.y}"
  />
}

fn color_of(source: Node?) -> Literal {
  match source {
    some(:sense(:yellowness)) => "#f2c744"
    some(:sense(:redness)) => "#f2695c"
    some(:sense(:darkness)) => "#b98a64"
    some(:sense(_)) => "#8fa8ff"
    else => "#4fd8cc"
  }
}
