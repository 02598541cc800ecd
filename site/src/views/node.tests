import math
import test_tabs { css, role }
import ../player { go_to, open_game }
import ../rules/body { Place }
import ../rules/seabed
import ../rules/sensors

with test_tabs

test "each sense shows what the sensors report where the octopus lies" {
  set_time_limit(120s)
  tab = open_game()
  go_to(tab, "Ripples")
  report = sensors.sense(seabed.generate(:ripples, 8), Place { x: 288, y: 128 })
  expected = [
    ("Yellowness", math.sum_of(report.tints, tint => tint.yellow) / 6.0),
    ("Redness", math.sum_of(report.tints, tint => tint.red) / 6.0),
    ("Darkness", math.sum_of(report.tints, tint => tint.brown) / 6.0),
    ("Contrast", report.contrast),
    ("Grain", report.grain),
    ("Slant", report.slant),
    ("Streaks", report.streaks),
  ]

  expect tab.texts(css(".sense"))
    == expected.map(((name, level)) => "{name} {(100.0 * level).to_fixed(0)}%")
}

test "a block's preview shows its output, from the moment that it's added" {
  set_time_limit(120s)
  tab = open_game()
  tab.click("Add Invert")
  preview = role(:img, "Signal of Invert")

  // Half and full brown let through e^-0.925 and e^-1.85 of bare skin's green, which is 245.
  expect tab.color_at(preview, 20.0, 20.0).g == 97
  tab.type("Invert In", "0")
  expect tab.color_at(preview, 20.0, 20.0).g == 38
}
