test "the center line is dark for 7 minutes and 24 seconds" {
  // The shadow's center gets here 200 seconds after landfall, and its rim is 222.2 seconds away.
  darkness = Station { along: 90_000, across: 0 }.darkness()
  expect darkness == Span { from: landfall - 22, until: landfall + 422 }
  expect darkness.length() == 444
}

test "darkness is shorter toward either edge, and there's none beyond" {
  // At 80 km from the line, the shadow is 120 km across, which takes 266.7 seconds to pass.
  expect Station { along: 90_000, across: 80_000 }.darkness().length() == 266
  expect Station { along: 90_000, across: -80_000 }.darkness().length() == 266
  expect Station { along: 90_000, across: 100_000 }.darkness().length() == 0
  expect Station { along: 90_000, across: 130_000 }.darkness().length() == 0
}

test "a second that's only partly in the shadow isn't dark" {
  station = Station { along: 90_000, across: 0 }
  expect not station.is_dark_through(landfall - 23) and station.is_dark_through(landfall - 22)
  expect station.is_dark_through(landfall + 421) and not station.is_dark_through(landfall + 422)
}

test "the shadow reaches the east later" {
  expect Station { along: 0, across: 0 }.peak() == landfall
  expect Station { along: 720_000, across: 0 }.peak() == landfall + 1600
}
