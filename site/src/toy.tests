test "a flash stays on the screen for half a second, and is counted once" {
  var toy = Toy()
  for _ in 0..50 { _ = toy.tick([480, 0, 0, 0, 0, 0, 0, 0]) }
  expect toy.flares.size == 1
  _ = toy.tick(cloak.no_pushes)
  expect toy.flares.is_empty() and toy.flash_count == 1
}
