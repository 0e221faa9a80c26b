test "a minute has 6,000 ticks on any screen" {
  rate = each(4, 30, 60, 75, 100, 120, 144, 240, 360)
  var pace = Pace(), ticks = 0
  for frame in 0..=60 * rate { ticks += pace.frame(frame * 1_000_000 / rate) }
  expect ticks == 6000
}

test "the first frame has no ticks, a stalled one has 25, and time never runs backward" {
  var pace = Pace()
  expect pace.frame(7_000_000) == 0
  expect pace.frame(60_000_000) == 25
  expect pace.frame(59_000_000) == 0
  expect pace.frame(59_010_000) == 1
}
