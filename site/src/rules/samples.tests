// The designs and trials that several tests share.
import ./design { Design }
import ./lessons
import ./nodes { Percent }
import ./seabed { Habitat }
import ./trial { Run, Trial }
import ./wiring { Socket }

pub fn trial_of(design: Design, habitat: Habitat) -> Trial {
  var run = Run(design, habitat)
  loop {
    if run.finished() is some(finished) { return finished }
    run = run.after_next_seabed()
  }
}

fn second_input(design: Design, block: Str) -> Socket {
  node = design.blocks.keys().first_where(id => design.title(id) == block) else panic("no {block}")
  Socket { node, input: 1 }
}

pub fn dunes_with_radius(radius: Percent) -> Design {
  var design = lessons.worked_example(:dunes)
  design.set_knob(second_input(design, "Blur"), radius)
  design
}

pub fn crust_with_level(level: Percent) -> Design {
  var design = lessons.worked_example(:crust)
  design.set_knob(second_input(design, "Threshold"), level)
  design
}

// The reef example with its Stripes' Slant unplugged, which only shows on ripples.
pub fn unslanted_reef() -> Design {
  var design = lessons.worked_example(:reef)
  design.disconnect(second_input(design, "Stripes"))
  design
}
