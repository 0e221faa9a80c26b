fn glide(arms: [ArmIndex], energy: Size) -> Swim {
  var swim = Swim()
  for index in arms { swim.kick(index, energy) }
  while swim.energy > 0 { swim.tick() }
  swim
}

test "its speed is what its energy pays for" {
  var swim = Swim()
  swim.kick(0, 1300)
  expect swim.meters_per_second().is_near(2, 0.000001)
}

test "an even pop goes straight up, and a bigger one goes farther" {
  (small, big) = (glide([0, 1, 2, 3, 4, 5, 6, 7], 180), glide([0, 1, 2, 3, 4, 5, 6, 7], 450))
  expect big.position.x.abs() < 0.000001
  expect big.position.y < small.position.y < 0
}

test "a lopsided pop veers away from its own side" {
  expect glide([1, 2], 180).position.x < 0
  expect glide([5, 6], 180).position.x > 0
}
