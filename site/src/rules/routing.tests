import random
import ./lessons
import ./seabed { Habitat }

// Each pixel that a route goes through.
fn pixels_of(route: Route) -> List<Spot> {
  var pixels: List<Spot> = [route.corners[0]], at = route.corners[0]
  for corner in route.corners {
    expect at.x == corner.x or at.y == corner.y
    while at != corner {
      at = Spot {
        x: at.x + (corner.x - at.x).clamp(-1, 1),
        y: at.y + (corner.y - at.y).clamp(-1, 1),
      }

      pixels.push(at)
    }
  }

  pixels
}

test "no wire of an example goes through a block, or along another source's wire" {
  design = lessons.worked_example(Habitat.all[each(0..6)])
  areas = List.filled_by(node_count, id => layout.area_of(design, id)).filter_map(area => area)
  routes = Plan(design).routes()
  for route in routes {
    pixels = pixels_of(route)
    for area in areas {
      expect not pixels.any(at => {
        area.x < at.x < area.x + area.width and area.y - 3 < at.y < area.y + area.height + 3
      })
    }

    // A wire that crosses another is within 2 pixels of it for 5, or a few more by a corner.
    for other in routes.filter(it => it.from != route.from) {
      theirs = pixels_of(other)
      var touching = 0
      for at in pixels {
        is_near = theirs.any(it => (it.x - at.x).abs() <= 2 and (it.y - at.y).abs() <= 2)
        touching = if is_near { touching + 1 } else { 0 }
        expect touching < 10
      }
    }
  }
}

// Twelve blocks that lie anywhere, even on each other, with a wire at nearly every input.
fn tangle(seed: Int) -> Design {
  var rng = random.new(seed), design = Design()
  for _ in 0..12 {
    _ = design.add(:mix, layout.position_near(rng.below(900), rng.below(300)))
  }

  for node in 7..node_count {
    for input in 0..3 {
      _ = design.connect(rng.below(node_count), Socket { node, input }) catch _ {}
    }
  }

  design
}

test "however the blocks lie, each wire runs between its own plugs, on the board" (seed: u8) {
  set_time_limit(120s)
  design = tangle(seed)
  routes = Plan(design).routes()
  expect Map.of(routes, route => (route.to, route.from)) == design.wiring.wires
  for route in routes {
    expect route.corners.first() == layout.spot_of(design, :output(route.from))
    expect route.corners.last() == layout.spot_of(design, :input(route.to))
    expect pixels_of(route).all(at => 0 < at.x < layout.board_width and 0 < at.y < board_height)
  }
}
