// The seabed that's on show, and the octopus on it, whether that's practicing or diving.
import widgets/toasts
import ../rules/body { Place }
import ../rules/crawl { Crawler }
import ../rules/design { Design }
import ../rules/dive { Dive, practice_at, scene_of }
import ../rules/playback { Frame, frame_at, last_look_time, length_of, look_time, scene_at }
import ../rules/seabed { Habitat }
import ../rules/skin { Skin }
import ../rules/trial { Station }
import ./record
import ./workshop

// Everyone's first practice ground is the same.
const first_seed = 8

// A dive is worked out in full when it starts. It's then played once, and can be replayed.
pub type Phase = diving | replay_paused | replay_playing

pub var habitat = Habitat.sand
var seed = first_seed
var highest_seed = max(first_seed, trial.seabed_count)
var crawler = Crawler(Place { x: 96, y: 150 }, Place { x: 288, y: 128 })

// The trial's station that the player has come to look at, for as long as the octopus lies there.
pub var examined: Station? = none

// This is none while the player practices.
pub var current_dive: Dive? = none
var dived_with = Design()
pub var phase = Phase.diving
pub var time = 0

// Until the shark's last look, a dive can be called off, and has earned nothing.
live is_undecided = @current_dive is some(it) and @phase == :diving and @time < last_look_time(it)

pub live frame: Frame? = if @current_dive is some(it) { frame_at(it, @time) } else { none }
pub live place = @frame?.place else @crawler.place()
pub live pose = @frame?.pose else @crawler.pose

live ground = seabed.generate(@habitat, @seed)

// Once the octopus has settled, the skin and the picture on show are those that the meters judge.
pub live skin = if @shows_practice {
  @practice.skin
} else {
  Skin(workshop.design, @ground, @place)
}

pub live scene = if @current_dive is some(it) {
  scene_at(it, @time, @ground, @skin)
} else if @shows_practice {
  @practice.scene
} else {
  scene_of(@ground, @skin, @place, @pose)
}

// All that the skin is made from. It's far cheaper to watch for changes than the skin itself.
pub live skin_sources = (workshop.design, @habitat, @seed, @place)

// What the shark would say if it looked right at the octopus, once that has arrived and lain flat.
pub live forecast = @practice.forecast

live practice = practice_at(workshop.design, @ground, @goal)
live shows_practice = @current_dive is none and @is_settled
live goal = @crawler.goal
live is_settled = @crawler.is_still()

pub fn visit(chosen: Habitat) {
  if chosen == @habitat { return }
  practice_here()
  @habitat = chosen
  @examined = none
}

// New seeds only go up, so a seabed never comes round again, and is never one of a trial's.
pub fn change_ground() {
  @highest_seed += 1 + Random.below(1_000_000)
  @seed = @highest_seed
  @examined = none
}

pub fn examine(station: Station) {
  @seed = trial.seabed_of(station)
  @crawler = Crawler(trial.place_of(station), trial.place_of(station))
  @examined = station
}

pub fn send_to(x: F64, y: F64) {
  if @current_dive is not none or Place.nearest(x, y) == @goal { return }
  @crawler.goal = Place.nearest(x, y)
  @examined = none
}

pub fn nudge(dx: Int, dy: Int) { send_to(F64(@goal.x + dx), F64(@goal.y + dy)) }

pub fn start_dive() {
  change_ground()
  @time = 0
  @phase = :diving
  @dived_with = workshop.design
  @current_dive = Dive(workshop.design, @ground, @seed)
}

// Goes on to the replay, at the moment that mattered most.
pub fn finish_dive() {
  finished = @current_dive else return
  play_until(finished, length_of(finished))
  show_pass(finished.closest_call())
}

// The stars are saved as the last look goes by, so nothing that the player does next can lose them.
fn play_until(playing: Dive, moment: Int) {
  if @is_undecided and moment >= last_look_time(playing) { record.award(@habitat, playing.stars()) }
  @time = min(moment, length_of(playing))
}

pub fn show_pass(stretch: Int) { seek(look_time(stretch)) }

pub fn seek(moment: Int) {
  @time = moment.clamp(0, length_of(@current_dive else return))
  @phase = :replay_paused
}

pub fn play_or_pause() {
  if @phase == :replay_playing { return seek(@time) }
  if @time == length_of(@current_dive else return) { @time = 0 }
  @phase = :replay_playing
}

// The dive's seabed becomes the practice ground, so that a failure can be mended where it happened.
pub fn practice_here() {
  if @current_dive is none { return }
  @crawler = Crawler(@place, @place)
  @current_dive = none
}

// A dive's verdicts are only true of the design that it began with.
task leave_dive_on_rewiring {
  restart on workshop.design

  if workshop.design.works_like(@dived_with) { return }
  if @is_undecided {
    toasts.show("The dive was called off, since the design changed.")
  }

  practice_here()
}

live is_moving = if @current_dive is none { not @is_settled } else { @phase != :replay_paused }

task animate {
  run while @is_moving

  var last_frame = await Window.next_frame()
  loop {
    now = await Window.next_frame()

    // A hidden tab gets no frames, so a long gap counts as a short one.
    advance((now.round() - last_frame.round()).to_int_clamped(0, 250))
    last_frame = now
  }
}

fn advance(milliseconds: Int) {
  playing = @current_dive else return @crawler.advance(F64(milliseconds) / 1000.0)
  play_until(playing, @time + milliseconds)
  if @time < length_of(playing) { return }
  if @phase == :diving { finish_dive() } else { @phase = :replay_paused }
}
