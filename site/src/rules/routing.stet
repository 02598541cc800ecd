// Finds each wire a way across the board that goes round the blocks, and keeps clear of other
// wires. A wire leaves its output, turns along a lane to some level, crosses the board at that
// level, and takes another lane to its input.
import ./design { Design }
import ./layout { Area, Spot, board_height }
import ./wiring { NodeId, Socket, node_count }

// How far right of its plug each lane is. Between two columns of blocks, the first four of each are
// the same four lanes.
const output_lanes = [10, 15, 20, 25, 40]
const input_lanes = [-9, -14, -19, -24, -40]
const furthest_lane = 40

// How far a level is above or below a block.
const margins = [6, 12, 18]

// A wire is too close to a block or to another wire if it's within this many pixels.
const clearance = 4

// A turn is as bad as this much more wire.
const turn_cost = 15

// The ways are found again each time that a block moves a little, so few levels are tried in full.
const most_levels = 10

// `corners` go from the output to the input, and each stretch between two is level or upright.
pub data Route { key to: Socket, from: NodeId, corners: List<Spot> }

// All that the routes depend on. It's far cheaper to watch for changes than to find them again.
pub type Plan { areas: List<Area>, wires: List<Ends> }
data Ends { from: NodeId, to: Socket, start: Spot, end: Spot }

pub fn Plan.new(design: Design) -> Plan {
  areas = List.filled_by(node_count, id => layout.area_of(design, id)).filter_map(area => area)
  var wires = List<Ends>()
  for to, from in design.wiring.wires {
    start = layout.spot_of(design, :output(from)) else continue
    end = layout.spot_of(design, :input(to)) else continue
    wires.push(Ends { from, to, start, end })
  }

  // Few levels are clear all the way across, so the wires that go furthest choose first.
  wires.sort_by(wire => (wire.start.x - wire.end.x, wire.end.x, wire.end.y))
  Plan { areas, wires }
}

pub fn Plan.routes(self) -> List<Route> {
  var routes = List<Route>()
  var obstacles = @areas.map(area => {
    corner = Spot { x: area.x + area.width, y: area.y + area.height }
    obstacle(Spot { x: area.x, y: area.y }, corner, none)
  })

  // Whichever way a wire goes, it needs the room just outside its plugs.
  for wire in @wires {
    for (plug, lane) in [(wire.start, output_lanes[1]), (wire.end, input_lanes[1])] {
      obstacles.push(obstacle(plug, Spot { x: plug.x + lane, y: plug.y }, wire.from))
    }
  }

  levels = levels_round(@areas)
  for wire in @wires {
    corners = cheapest_way(wire, levels, obstacles)
    for i in 1..corners.size {
      obstacles.push(obstacle(corners[i - 1], corners[i], wire.from))
    }

    routes.push(Route { to: wire.to, from: wire.from, corners })
  }

  routes
}

// A block, or a stretch of a wire that comes from `source`.
data Obstacle { left: Int, top: Int, right: Int, bottom: Int, source: NodeId? }

fn obstacle(a: Spot, b: Spot, source: NodeId?) -> Obstacle {
  Obstacle {
    left: min(a.x, b.x) - clearance,
    top: min(a.y, b.y) - clearance,
    right: max(a.x, b.x) + clearance,
    bottom: max(a.y, b.y) + clearance,
    source,
  }
}

fn levels_round(areas: [Area]) -> List<Int> {
  var levels = Set<Int>()
  for area in areas {
    for margin in margins {
      for y in [area.y - margin, area.y + area.height + margin] {
        if clearance <= y <= board_height - clearance { levels.add(y) }
      }
    }
  }

  levels.keys()
}

fn cheapest_way(wire: Ends, levels: [Int], obstacles: [Obstacle]) -> List<Spot> {
  (start, end) = (wire.start, wire.end)
  by_start = obstacles.filter(it => it.right >= start.x and it.left <= start.x + furthest_lane)
  by_end = obstacles.filter(it => it.left <= end.x and it.right >= end.x - furthest_lane)
  var best = List<Spot>(), least = Int.max_value()
  for (estimate, level) in promising_levels(wire, levels, obstacles) {
    if estimate >= least { break }
    leaving = way_out(start, output_lanes, level, wire.from, by_start)
    arriving = way_out(end, input_lanes, level, wire.from, by_end).reversed()
    way = without_straights(leaving + arriving)
    cost = cost_of(way, wire.from, obstacles) + turn_cost * way.size
    if cost < least { (best, least) = (way, cost) }
  }

  best
}

// The best levels by a quick estimate of their cost, which leaves out what's in the lanes.
fn promising_levels(wire: Ends, levels: [Int], obstacles: [Obstacle]) -> List<(Int, Int)> {
  (start, end) = (wire.start, wire.end)
  (left, right) = if end.x < start.x {
    (end.x, start.x)
  } else {
    (start.x + furthest_lane, end.x - furthest_lane)
  }

  between = obstacles.filter(it => left < right and it.right > left and it.left < right)
  var ranked = ([start.y, end.y] + levels).map(y => {
    across = cost_of([Spot { x: left, y }, Spot { x: max(left, right), y }], wire.from, between)
    (across + (y - start.y).abs() + (y - end.y).abs(), y)
  })

  ranked.sort_by(((estimate, _)) => estimate)
  ranked.truncate(most_levels)
  ranked
}

// From a plug to a level, by the best of its lanes.
fn way_out(plug: Spot, lanes: [Int], level: Int, from: NodeId, nearby: [Obstacle]) -> List<Spot> {
  ways = lanes.map(lane => [
    plug,
    Spot { x: plug.x + lane, y: plug.y },
    Spot { x: plug.x + lane, y: level },
  ])
  ways.min_by(way => cost_of(way, from, nearby)) else panic("there are lanes")
}

// A wire costs its length. Crossing another source's wire adds a little, running along one adds
// more, and a block adds the most. Wires from one source do best to run together.
fn cost_of(corners: [Spot], from: NodeId, obstacles: [Obstacle]) -> Int {
  var cost = 0
  for i in 1..corners.size {
    (a, b) = (corners[i - 1], corners[i])
    (left, top, right, bottom) = (min(a.x, b.x), min(a.y, b.y), max(a.x, b.x), max(a.y, b.y))
    var together = 0
    for it in obstacles {
      if it.top > bottom or it.bottom < top or it.left > right or it.right < left { continue }
      shared = min(right, it.right) - max(left, it.left) + min(bottom, it.bottom) - max(top, it.top)
      if it.source is none {
        cost += 1000 * shared
      } else if it.source != from {
        cost += shared * shared / 2
      } else if it.left + it.right == left + right or it.top + it.bottom == top + bottom {
        together = max(together, shared)
      }
    }

    cost += right - left + bottom - top - together / 2
  }

  cost
}

// Leaves out each corner at which the wire doesn't turn.
fn without_straights(corners: [Spot]) -> List<Spot> {
  var kept = List<Spot>()
  for corner in corners {
    while kept is [.., a, b] and (a.x == b.x == corner.x or a.y == b.y == corner.y) {
      _ = kept.pop()
    }

    kept.push(corner)
  }

  kept
}
