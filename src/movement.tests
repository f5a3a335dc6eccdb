const wood: Movement = Movement { fiber_saturation: 30, radial: 4, tangential: 10 }

test "green wood that's dried completely loses its whole shrinkage" {
  expect wood.width_change(10, 200, each(30, 80), 0) == -20
  expect wood.width_change(10, 180, 0, each(30, 80)) == 20
}

test "wood doesn't move above fiber saturation" { expect wood.width_change(10, 200, 80, 30) == 0 }

// At 15% this board is 95% of its green width, and at 6% it's 92%.
test "a change is a share of the board's present width" {
  expect wood.width_change(10, 190, 15, 6) == -6
}

test "drying never widens a board, and wetting never narrows one" (
  movement: Movement,
  width: Width,
  a: Moisture,
  b: Moisture,
) {
  expect -width < movement.width_change(movement.radial, width, max(a, b), min(a, b)) <= 0
  expect movement.width_change(movement.radial, width, min(a, b), max(a, b)) >= 0
}
