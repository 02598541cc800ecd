// Each habitat's best trial, and the par that it's measured against.
import json { Json }
import ./lessons
import ./seabed { Habitat }
import ./trial { Score, Station, Trial, reading_count }

// The worked example's trial, which is too slow to work out as the page opens. bests.tests runs it.
pub table par(habitat: Habitat) -> Score {
  :sand    => Score { strikes: 1, total: 1102 }
  :dunes   => Score { strikes: 0, total: 1709 }
  :ripples => Score { strikes: 0, total: 1374 }
  :pebbles => Score { strikes: 1, total: 1724 }
  :crust   => Score { strikes: 1, total: 1869 }
  :reef    => Score { strikes: 0, total: 1455 }
}

pub fn beats(ours: Score, theirs: Score) -> Bool {
  // Fewer readings at 100% or more wins, and then the lower total.
  claim result
    == if ours.strikes == theirs.strikes {
      ours.total < theirs.total
    } else {
      ours.strikes < theirs.strikes
    }

  (ours.strikes, ours.total) < (theirs.strikes, theirs.total)
}

pub type Bests { trials: Map<Habitat, Trial> }
  // A habitat never loses its best, and only gives it up for one that beats it.
  claim every method {
    every habitat, was in old @trials {
      @trials.get(habitat) is some(now) and (identical(now, was) or beats(now.score(), was.score()))
    }
  }

pub Bests is Json

pub fn Bests.new() -> Bests { Bests { trials: Map() } }

pub fn Bests.of(self, habitat: Habitat) -> Trial? { @trials.get(habitat) }

// What became of a finished trial.
pub type Fate = became_best | fell_short | only_an_example

// `rival` is the best that it was up against.
pub data Outcome { fate: Fate, rival: Trial? }

pub fn Bests.offer(edit self, tried: Trial) -> Outcome {
  spec rival = (old self).of(tried.habitat)
  spec is_better = if rival is some(best) { beats(tried.score(), best.score()) } else { true }
  claim identical(result.rival, rival)
  claim (result.fate == :became_best)
    == (is_better and not lessons.works_like_an_example(tried.design))

  // A best is kept whole, with the design that its readings came from.
  claim if result.fate == :became_best {
    identical(@of(tried.habitat), some(tried))
  } else {
    identical(self, old self)
  }

  claim every other: Habitat {
    other == tried.habitat or identical(@of(other), (old self).of(other))
  }

  fate = fate_of(tried, @of(tried.habitat))
  outcome = Outcome { fate, rival: @of(tried.habitat) }
  if fate == :became_best { @trials[tried.habitat] = tried }
  outcome
}

fn fate_of(tried: Trial, rival: Trial?) -> Fate {
  if lessons.works_like_an_example(tried.design) { return :only_an_example }
  if rival is some(best) and not beats(tried.score(), best.score()) { return :fell_short }
  :became_best
}

// How much higher a trial's reading is than its rival's.
pub fn difference(tried: Trial, rival: Trial, station: Station) -> Int {
  Int(tried.readings[station].strength) - rival.readings[station].strength
}

pub data Tally { lower: Int, higher: Int, same: Int }

pub fn tally(tried: Trial, rival: Trial) -> Tally {
  differences = List.filled_by(reading_count, station => difference(tried, rival, station))
  Tally {
    lower: differences.count(it => it < 0),
    higher: differences.count(it => it > 0),
    same: differences.count(it => it == 0),
  }
}
