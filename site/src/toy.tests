import random

test "a flash stays on the screen for half a second, and is counted once" {
  var toy = Toy()
  for _ in 0..50 { _ = toy.tick([480, 0, 0, 0, 0, 0, 0, 0]) }
  expect toy.flares.size == 1
  _ = toy.tick(cloak.no_pushes)
  expect toy.flares.is_empty() and toy.flash_count == 1
}

fn push_and_wait(edit toy: Toy, pushes: Pushes) {
  _ = toy.tick(pushes)
  for _ in 0..500 { _ = toy.tick(cloak.no_pushes) }
}

test "snaps that come together make one pop, and a later snap starts another" {
  var toy = Toy()
  push_and_wait(edit toy, [480; 8])
  expect toy.pop is Pop { count: 1, snaps: 8, stored: 1600, released: 1440, .. }
  expect toy.pop.meters.is_near(-toy.swim.position.y * 0.15, 0.000001)
  push_and_wait(edit toy, [480, 0, 0, 0, 0, 0, 0, 0])
  expect toy.pop is Pop { count: 1, snaps: 1, stored: 200, released: 180, .. }
}

fn wait_for_snap(edit toy: Toy) -> Int {
  while not toy.tick(cloak.no_pushes).any(flash => flash.is_snap) {}
  toy.ticks
}

test "snaps up to 0.3 s apart are one pop, and later ones in the same glide are two" {
  (gap, count) = each((30, 1), (31, 2))
  var toy = Toy()

  // Arm 1 has crept for a while when arm 5 turns out, so it has less than 180 to share.
  _ = toy.tick([480, 0, 0, 0, 0, 0, 0, 0])
  for _ in 0..=gap { _ = toy.tick(cloak.no_pushes) }
  _ = toy.tick([0, 0, 0, 0, 480, 0, 0, 0])
  first = wait_for_snap(edit toy)
  expect wait_for_snap(edit toy) == first + gap
  expect toy.pop.count == count and toy.pop.snaps == 2
}

test "each pop is counted for as long as the squid keeps gliding" {
  var toy = Toy()
  for count in 1..=4 {
    _ = toy.tick([480; 8])
    _ = wait_for_snap(edit toy)
    expect toy.pop.count == count and toy.pop.released == 1440 * count
  }
}

test "the pop figure has all the snaps and all the distance since the squid was last at rest" (
  moves: [(Pushes, u8, u8)],
) {
  var toy = Toy(), snaps = List<Flash>(), meters = 0.0
  for (pushes, held, rested) in moves {
    for tick in 0..Int(held) + rested {
      before = toy.swim
      new_snaps =
        toy.tick(if tick < held { pushes } else { cloak.no_pushes }).filter(it => it.is_snap)
      if before.energy == 0 and not new_snaps.is_empty() { (snaps, meters) = ([], 0.0) }
      snaps.extend(new_snaps)
      meters += (toy.swim.position - before.position).length() * 0.15
      expect toy.pop.released == snaps.sum(it => it.released)
      expect toy.pop.stored == snaps.sum(it => it.stored)
      expect toy.pop.meters.is_near(meters, 0.000001)
    }
  }
}

// These figures were recorded from the toy as it was when Classic was its only rubber.
test "ten minutes of fiddling in Classic go just as they always have" {
  var toy = Toy(), rng = random.new(14), flash_ticks = 0
  while toy.ticks < 60_000 {
    var pushes = cloak.no_pushes
    for _ in 0..=rng.below(8) { pushes[rng.below(8)] = rng.below(1001) }
    (held, rested) = (rng.below(400), rng.below(500))
    for tick in 0..held + rested {
      flashes = toy.tick(if tick < held { pushes } else { cloak.no_pushes })
      flash_ticks += flashes.size * toy.ticks
    }
  }

  expect toy.flash_count == 680 and flash_ticks == 21_828_670
  expect toy.cloak.work_done == 147_285 and toy.cloak.released == 128_890
  expect toy.swim.position.x.is_near(-654.063, 0.001)
  expect toy.swim.position.y.is_near(-596.017, 0.001)
}

test "the rubber can't change from a pop's first push to the end of its glide" {
  var toy = Toy()
  _ = toy.tick([1; 8])
  toy.change_rubber(:tough)
  _ = toy.tick([480; 8])
  while toy.cloak.flipped_count() > 0 or toy.swim.energy > 0 {
    toy.change_rubber(:tough)
    expect toy.cloak.rubber == :classic
    _ = toy.tick(cloak.no_pushes)
  }

  toy.change_rubber(:tough)
  expect toy.cloak.rubber == :tough and toy.pop.released == 1440 and toy.flash_count == 16
}
