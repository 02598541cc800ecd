import ./design { Design }
import ./dive { practice_at }
import ./lessons { worked_example }
import ./nodes { BlockKind, Percent }
import ./seabed { Habitat }
import ./wiring { Socket }

// The Ripples example, with one input of one of its blocks unplugged and set by its knob.
fn ripples_with(kind: BlockKind, input: wiring.InputIndex, setting: Percent) -> Design {
  var design = worked_example(:ripples)
  for node, block in worked_example(:ripples).blocks {
    if block.kind != kind { continue }
    design.disconnect(Socket { node, input })
    design.set_knob(Socket { node, input }, setting)
  }

  design
}

// What practice says on the first ground, at the starting place.
fn first_report(design: Design, habitat: Habitat) -> Text {
  practice = practice_at(design, seabed.generate(habitat, 8), Place { x: 288, y: 128 })
  finding = practice.forecast.strongest
  "{finding.sign.clue.name} {finding.strength}%: {finding.sentence()}"
}

test "stripes that are too deep are called bolder than the ground" {
  expect first_report(ripples_with(:overlay, 2, 100), :ripples)
    == "texture 189%: The ground is plainer than the right arms."
}

test "stripes that are too wide are called too large" {
  expect first_report(ripples_with(:stripes, 0, 80), :ripples)
    == "texture 141%: The markings are too large or too soft on the mantle."
}

test "brown spots on red blotches are called the wrong color" {
  expect first_report(worked_example(:pebbles), :crust)
    == "texture 155%: The markings are the wrong color on the front arms."
}
