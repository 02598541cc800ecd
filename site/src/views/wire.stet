// The wires on the board.
import ../rules/layout { Spot }
import ../rules/routing { Plan }
import ../rules/wiring { NodeId }
import ../state/hand

const corner_radius = 7

// `traced` is a node whose wires stand out from the rest.
pub view Wires(traced: NodeId?) {
  live plan = Plan(hand.shown)
  live routes = @plan.routes()

  for route in @routes {
    <g class.traced={traced == route.from or traced == route.to.node}>
      <path class="cable" stroke={color_of(route.from)} d={rounded_path(route.corners)}/>
    </g>
  }
}

fn rounded_path(corners: [Spot]) -> Text {
  var path = "M {corners[0].x} {corners[0].y}"
  for i in 1..corners.size - 1 {
    (at, a, b) =
      (corners[i], toward(corners[i], corners[i - 1]), toward(corners[i], corners[i + 1]))
    path.add(" L {a.x} {a.y} Q {at.x} {at.y} {b.x} {b.y}")
  }

  "{path} L {corners[corners.size - 1].x} {corners[corners.size - 1].y}"
}

// Where a corner's curve meets the stretch that leads to `next`.
fn toward(corner: Spot, next: Spot) -> Spot {
  Spot {
    x: corner.x + ((next.x - corner.x) / 2).clamp(-corner_radius, corner_radius),
    y: corner.y + ((next.y - corner.y) / 2).clamp(-corner_radius, corner_radius),
  }
}

pub view HeldWire() {
  wire = hand.loose_wire else return
  fixed = layout.spot_of(hand.shown, wire.anchor) else return
  free = wire.end?.spot else return
  (start, end) = if wire.anchor is :output(_) { (fixed, free) } else { (free, fixed) }
  bend = max((end.x - start.x).abs() / 2, 40)

  <path
    class="cable"
    stroke="#ffffff"
    d="M {start.x} {start.y} C {start.x + bend} {start.y} {end.x - bend} {end.y} {end.x} {end.y}"
  />
}

// Each source has a color of its own, for its wires and the plugs at their ends. The senses have
// the first seven ids, and the pigments, which have no outputs, the next three.
pub table color_of(source: NodeId) -> Literal {
  0    => "#f2c744"
  1    => "#f2695c"
  2    => "#b98a64"
  3    => "#f4f7f7"
  4    => "#7f9cff"
  5    => "#ff8ad8"
  6    => "#a5e65a"
  10   => "#4fd8cc"
  11   => "#ff9f45"
  12   => "#c08cff"
  13   => "#3fcf6e"
  14   => "#5cd0ff"
  15   => "#ffc2b0"
  16   => "#e6f27a"
  17   => "#e055c8"
  18   => "#b4f5d2"
  19   => "#3d9bf0"
  20   => "#d9c8ff"
  21   => "#ff6f9c"
  else => "#9dbcc4"
}
