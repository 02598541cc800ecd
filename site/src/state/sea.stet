// The seabed that's on show, and the octopus on it.
import ../rules/body { Place, Pose }
import ../rules/crawl { Crawler }
import ../rules/dive { scene_of }
import ../rules/seabed { Habitat }
import ../rules/shark
import ../rules/skin { Skin }
import ./workshop

// Everyone's first practice ground is the same.
const first_seed = 3

pub var habitat = Habitat.sand
var seed = first_seed
var crawler = Crawler(Place { x: 96, y: 150 }, Place { x: 288, y: 128 })

live ground = seabed.generate(@habitat, @seed)
pub live place = @crawler.place()
pub live pose = @crawler.pose
pub live skin = Skin(workshop.design, @ground, @place)
pub live scene = scene_of(@ground, @skin, @place, @pose)

// All that the skin is made from. It's far cheaper to watch for changes than the skin itself.
pub live skin_sources = (workshop.design, @habitat, @seed, @place)

// What the shark would say if the octopus lay flat here, and the shark looked right at it.
pub live forecast = shark.inspect(scene_of(@ground, @skin, @place, body.at_rest), @place)

pub fn visit(chosen: Habitat) { @habitat = chosen }

// Seeds only go up, so a seabed never comes round again.
pub fn change_ground() { @seed += 1 + Random.below(1_000_000) }

pub fn send_to(x: F64, y: F64) { @crawler.goal = Place.nearest(x, y) }

pub fn nudge(dx: Int, dy: Int) {
  send_to(F64(@crawler.goal.x + dx), F64(@crawler.goal.y + dy))
}

task keep_crawling {
  run while not @crawler.is_still()

  var last_frame = await Window.next_frame()
  loop {
    now = await Window.next_frame()

    // A hidden tab gets no frames, so a long gap counts as a short one.
    @crawler.advance(min(now - last_frame, 250.0) / 1000.0)
    last_frame = now
  }
}
