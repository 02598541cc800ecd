// The designs and trials that several tests share.
import json { Json }
import ./clues { Finding }
import ./design { Design }
import ./lessons
import ./nodes { Percent }
import ./seabed { Habitat }
import ./trial { Run, Trial, reading_count }
import ./wiring { Socket }

pub fn trial_of(design: Design, habitat: Habitat) -> Trial {
  var run = Run(design, habitat)
  loop {
    if run.finished() is some(finished) { return finished }
    run = run.after_next_seabed()
  }
}

data SavedTrial { habitat: Habitat, design: Design, readings: List<Finding> }
SavedTrial is Json

// A made-up trial, whose readings after these are all 0%. It's read as a saved one would be, since
// the only other way to get a Trial is to run it.
pub fn with_strengths(
  strengths: [u8],
  design: Design = Design(),
  habitat: Habitat = :sand,
) -> Trial {
  readings = List.filled_by(reading_count, station => Finding {
    sign: :outline,
    part: :mantle,
    strength: strengths.get(station) else 0,
  })

  json.decode<Trial>(json.encode(SavedTrial { habitat, design, readings }))
}

fn second_input(design: Design, block: Str) -> Socket {
  node = design.blocks.keys().first_where(id => design.title(id) == block) else panic("no {block}")
  Socket { node, input: 1 }
}

pub fn dunes_with_radius(radius: Percent) -> Design {
  var design = lessons.worked_example(:dunes)
  design.set_knob(second_input(design, "Blur"), radius)
  design
}

pub fn crust_with_level(level: Percent) -> Design {
  var design = lessons.worked_example(:crust)
  design.set_knob(second_input(design, "Threshold"), level)
  design
}

// The reef example with its Stripes' Slant unplugged, which only shows on ripples.
pub fn unslanted_reef() -> Design {
  var design = lessons.worked_example(:reef)
  design.disconnect(second_input(design, "Stripes"))
  design
}
