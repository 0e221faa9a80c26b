test "a flash stays on the screen for half a second, and is counted once" {
  var toy = Toy()
  for _ in 0..50 { _ = toy.tick([480, 0, 0, 0, 0, 0, 0, 0]) }
  expect toy.flares.size == 1
  _ = toy.tick(cloak.no_pushes)
  expect toy.flares.is_empty() and toy.flash_count == 1
}

fn push_and_wait(edit toy: Toy, pushes: Pushes) {
  _ = toy.tick(pushes)
  for _ in 0..500 { _ = toy.tick(cloak.no_pushes) }
}

test "snaps that come together make one pop, and a later snap starts another" {
  var toy = Toy()
  push_and_wait(edit toy, [480; 8])
  expect toy.pop is Pop { snaps: 8, stored: 1600, released: 1440, .. }
  expect toy.pop.meters.is_near(-toy.swim.position.y * 0.15, 0.000001)
  push_and_wait(edit toy, [480, 0, 0, 0, 0, 0, 0, 0])
  expect toy.pop is Pop { snaps: 1, stored: 200, released: 180, .. }
}
