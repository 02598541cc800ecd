type Tenths = Int where 0 <= it <= 6

// Each is bare skin times e to the minus density, worked out by hand.
expect Tint {}.color() == 0xeef5ee
expect Tint { yellow: 1.0 }.color() == picture.rgb(233, 185, 44)
expect Tint { red: 1.0 }.color() == picture.rgb(203, 55, 65)
expect Tint { brown: 1.0 }.color() == picture.rgb(50, 38, 32)

test "a layer can't be spread more than fully, or less than not at all" {
  expect Tint { yellow: -3.0, brown: 7.0 }.color() == Tint { brown: 1.0 }.color()
}

test "a color reads back as the pigments that made it" (
  yellow: Tenths,
  red: Tenths,
  brown: Tenths,
) {
  made = Tint { yellow: F64(yellow), red: F64(red), brown: F64(brown) } / 10.0
  error = density_of(made.color()).tint() - made
  expect error.red.abs() < 0.02 and error.brown.abs() < 0.02

  // The darkest of these has a blue of 12, where rounding to a whole level is 3% of the yellow.
  expect error.yellow.abs() < 0.035
}
