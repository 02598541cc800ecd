// A sea trial: practice's strongest clue at a dive's four resting places, on eight fixed seabeds.
import json { Json }
import ./body { Place }
import ./clues { Finding }
import ./design { Design }
import ./dive { practice_at, resting_place }
import ./seabed { Habitat, stretch_count }

pub const seabed_count = 8
pub const reading_count = seabed_count * stretch_count

// Where a reading is taken. Stations go by seabed, and then by place.
pub type Station = Int where 0 <= it < reading_count

// The page numbers seabeds and places from 1. A seabed's number is its seed, and a place's is one
// more than the index of its stretch.
pub fn station_at(seabed: Int, place_number: Int) -> Station {
  (seabed - 1) * stretch_count + place_number - 1
}

pub fn seabed_of(station: Station) -> Int { station / stretch_count + 1 }
pub fn place_number_of(station: Station) -> Int { stretch_of(station) + 1 }
fn stretch_of(station: Station) -> Int { station % stretch_count }

pub fn place_of(station: Station) -> Place {
  resting_place(seabed_of(station), stretch_of(station))
}

// Whether these are what practice shows for the design, from the first station on.
pub spec fn are_true(readings: [Finding], design: Design, habitat: Habitat) -> Bool {
  every index in 0..readings.size {
    index < 32 and readings[index] == true_reading(design, habitat, index / 4 + 1, index % 4)
  }
}

spec fn true_reading(design: Design, habitat: Habitat, seed: Int, stretch: Int) -> Finding {
  practice_at(
    design,
    seabed.generate(habitat, seed),
    resting_place(seed, stretch),
  ).forecast.strongest
}

// A design that's tried again gives the same readings, and each is what practice shows to a player
// who goes to look at its station.
pub proof fn readings_bear_out(first: Trial, again: Trial, station: Station) {
  require are_true(first.readings, first.design, first.habitat)
  require are_true(again.readings, first.design, first.habitat)

  claim again.readings == first.readings
  claim if seabed.generate(first.habitat, seabed_of(station)) returns ground {
    if practice_at(first.design, ground, place_of(station)) returns practice {
      first.readings[station] == practice.forecast.strongest
    }
  }
}

// A trial that's under way. It goes a seabed at a time, so that it can show its progress.
pub type Run { pub readonly habitat: Habitat, pub readonly design: Design, readings: List<Finding> }
  claim @readings.size <= reading_count and @readings.size % stretch_count == 0
  claim are_true(@readings, @design, @habitat)

pub fn Run.new(design: Design, habitat: Habitat) -> Run { Run { habitat, design, readings: [] } }

pub fn Run.seabeds_done(self) -> Int { @readings.size / stretch_count }

pub fn Run.after_next_seabed(self) -> Run {
  require @seabeds_done() < seabed_count

  claim identical(result.design, @design) and result.habitat == @habitat
  claim result.seabeds_done() == @seabeds_done() + 1

  seed = @seabeds_done() + 1
  ground = seabed.generate(@habitat, seed)
  taken = List.filled_by(stretch_count, stretch => {
    practice_at(@design, ground, resting_place(seed, stretch)).forecast.strongest
  })

  Run { ..self, readings: @readings + taken }
}

// This is the only way to make a Trial, other than reading one that was saved.
pub fn Run.finished(self) -> Trial? {
  claim (result is none) == (@seabeds_done() < 8)
  claim if result is some(trial) {
    identical(trial.design, @design)
      and trial.habitat == @habitat
      and are_true(trial.readings, trial.design, trial.habitat)
  }

  if @seabeds_done() < seabed_count { return none }
  Trial { habitat: @habitat, design: @design, readings: @readings }
}

// `readings` has one for each station.
pub type Trial {
  pub readonly habitat: Habitat,
  pub readonly design: Design,
  pub readonly readings: List<Finding>,
} where readings.size == reading_count

pub Trial is Json

pub table Band | title: Str {
  low          | "under 60%"
  middling     | "under 80%"
  high         | "under 100%"
  struck       | "at 100% or more"
}

pub table band_of(strength: Size) -> Band {
  0..=59  => :low
  60..=79 => :middling
  80..=99 => :high
  else    => :struck
}

pub fn Trial.count_in(self, band: Band) -> Int {
  claim result == match band {
    :low => @readings.count(it => it.strength < 60)
    :middling => @readings.count(it => 60 <= it.strength < 80)
    :high => @readings.count(it => 80 <= it.strength < 100)
    :struck => @readings.count(it => it.strength >= 100)
  }

  @readings.count(reading => band_of(reading.strength) == band)
}

pub fn Trial.worst(self) -> Station {
  claim every reading in @readings { reading.strength <= @readings[result].strength }
  claim every reading in @readings[..result] { reading.strength < @readings[result].strength }

  var worst: Station = 0
  for station, reading in @readings {
    if reading.strength > @readings[worst].strength { worst = station }
  }

  worst
}

// All that trials are ranked by. `strikes` counts the readings at 100% or more.
pub data Score { strikes: Int, total: Int }

pub fn Trial.score(self) -> Score {
  claim result.strikes == @readings.count(it => it.strength >= 100)

  Score { strikes: @count_in(:struck), total: @readings.sum(reading => Int(reading.strength)) }
}

pub fn Score.average(self) -> Text {
  tenths = @average_in_tenths()
  "{tenths / 10}.{tenths % 10}"
}

fn Score.average_in_tenths(self) -> Int {
  // It's the nearest tenth, and a half goes up.
  claim 32 * result - 16 <= 10 * @total < 32 * result + 16

  (10 * @total + reading_count / 2).floor_div(reading_count)
}
