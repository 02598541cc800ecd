fn at(signal: [F64], x: Int, y: Int) -> F64 { signal[(y + reach) * side + x + reach] }

// What a block gives for inputs that are the same all over.
fn evenly(kind: BlockKind, a: F64, b: F64 = 0.0, c: F64 = 0.0) -> Signal {
  apply(kind, even_signal(a), even_signal(b), even_signal(c))
}

expect evenly(:invert, 0.25) == even_signal(0.75)
expect evenly(:mix, 0.5, b: 1.0, c: 0.25) == even_signal(0.625)
expect evenly(:overlay, 0.5, b: 1.0, c: 0.25) == even_signal(0.625)
expect evenly(:overlay, 0.5, b: 0.0, c: 0.5) == even_signal(0.25)
expect evenly(:overlay, 0.9, b: 1.0, c: 1.0) == even_signal(1.0)
expect evenly(:threshold, 0.45, b: 0.4) == even_signal(1.0)
expect evenly(:threshold, 0.35, b: 0.4) == even_signal(0.0)

test "a threshold is partly full just where In is within 4 of Level" {
  level = each(5, 40, 95)
  (gap, least, most) =
    each((-5, 0.0, 0.0), (-4, 0.001, 0.002), (0, 0.5, 0.5), (4, 0.998, 0.999), (5, 1.0, 1.0))
  expect least <= evenly(:threshold, F64(level + gap) / 100.0, b: F64(level) / 100.0)[0] <= most
}

test "a blur turns a step into a slope, and a radius of 0 leaves it alone" {
  step = signal_by((_, x, _) => if x < 0.0 { 0.0 } else { 1.0 })
  expect apply(:blur, step, even_signal(0.0), []) == step

  // A fifth of the knob is a radius of 1, and two passes weigh the cells 1, 2, 3, 2, 1.
  blurred = apply(:blur, step, even_signal(0.2), [])
  ninths = [-3, -2, -1, 0, 1, 2].map(x => (at(blurred, x, 0) * 9.0).round_to(6))
  expect ninths == [0.0, 1.0, 3.0, 6.0, 8.0, 9.0]
}

// How many times the signal crosses a half, along the middle row and down the middle column.
fn crossings(signal: [F64]) -> (Int, Int) {
  steps = List.filled_by(side - 1, i => i - reach)
  (
    steps.count(x => (at(signal, x, 0) < 0.5) != (at(signal, x + 1, 0) < 0.5)),
    steps.count(y => (at(signal, 0, y) < 0.5) != (at(signal, 0, y + 1) < 0.5)),
  )
}

test "stripes 20 pixels apart stand upright at no slant, and lie level at a half" {
  upright = crossings(evenly(:stripes, 0.5, b: 0.0))
  level = crossings(evenly(:stripes, 0.5, b: 0.5))
  expect 11 <= upright.0 <= 13 and upright.1 <= 3
  expect 11 <= level.1 <= 13 and level.0 <= 3
}

test "a pattern averages about a half, so that an overlay keeps its base's shade" {
  pattern = evenly(each(BlockKind.stripes, BlockKind.spots, BlockKind.mottle), each(0.1, 0.4))
  expect (math.sum(pattern) / F64(cell_count) - 0.5).abs() < 0.06
}

test "a larger size makes fewer marks" {
  kind = each(BlockKind.spots, BlockKind.mottle)
  expect crossings(evenly(kind, 0.05)).0 > 2 * crossings(evenly(kind, 0.8)).0
}

// 20% on the left half of the skin, and 80% on the right.
fn halves() -> Signal {
  signal_by((_, x, _) => if x < 0.0 { 0.2 } else { 0.8 })
}

fn is_split(signal: [F64], left: F64, right: F64) -> Bool {
  every cell, level in signal {
    (level - if cell % side < reach { left } else { right }).abs() < 1e-9
  }
}

expect is_split(apply(:threshold, even_signal(0.5), halves(), []), 1.0, 0.0)
expect is_split(apply(:overlay, even_signal(0.5), even_signal(1.0), halves()), 0.6, 0.9)

// What a block gives with this signal at one input. The others are such that it shows.
fn with_input(kind: BlockKind, input: Int, signal: Signal) -> Signal {
  var inputs = [0.5, 0.7, 0.4].map(level => even_signal(level))
  if kind == :blur { inputs = [evenly(:stripes, 0.5), even_signal(0.2), []] }
  inputs[input] = copy signal
  apply(kind, inputs[0], inputs[1], inputs[2])
}

test "every input of every block can vary over the skin" {
  kind = BlockKind.all[each(0..BlockKind.all.size)]
  input = each(0..nodes.Node.block(kind).inputs().size)
  split = with_input(kind, input, halves())
  (low, high) =
    (with_input(kind, input, even_signal(0.2)), with_input(kind, input, even_signal(0.8)))
  expect low != high

  // Each half is what a knob would give there, except where a blur reaches across the join.
  (left_end, right_start) = if kind == :blur { (-2, 20) } else { (0, 0) }
  for y in -reach..reach {
    for x in -reach..left_end { expect (at(split, x, y) - at(low, x, y)).abs() < 1e-9 }
    for x in right_start..reach { expect (at(split, x, y) - at(high, x, y)).abs() < 1e-9 }
  }
}
