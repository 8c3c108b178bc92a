fn delays(lane: Lane) -> List<Int> { Color.all.map(color => lane.delay(color)) }

test "each kind of lane has its own delays, from Red to Violet" {
  expect delays(:air) == [16, 16, 16, 16, 16, 16, 16]
  expect delays(:glass(1)) == [18, 20, 22, 24, 26, 28, 30]
  expect delays(:mirrors(3)) == [58, 52, 46, 40, 34, 28, 22]
}

test "glass and mirrors of one strength cancel out" (color: Color, strength: Strength) {
  expect Lane.glass(strength).delay(color) + Lane.mirrors(strength).delay(color)
    == 32 + 16 * strength
}
