import ./cloak { Pushes }
import ./toy { Toy, run_to_snap }

fn push_and_wait(edit toy: Toy, pushes: Pushes) {
  _ = toy.tick(pushes)
  for _ in 0..500 { _ = toy.tick(cloak.no_pushes) }
}

test "snaps that come together make one pop, and a later snap starts another" {
  var toy = Toy()
  push_and_wait(edit toy, [480; 8])
  expect toy.pop is Pop { count: 1, snaps: 8, stored: 1600, released: 1440, .. }
  expect toy.pop.meters.is_near(-toy.swim.position.y * 0.15, 0.000001)
  push_and_wait(edit toy, [480, 0, 0, 0, 0, 0, 0, 0])
  expect toy.pop is Pop { count: 1, snaps: 1, stored: 200, released: 180, .. }
}

test "snaps up to 0.3 s apart are one pop, and later ones in the same glide are two" {
  (gap, count) = each((30, 1), (31, 2))
  var toy = Toy()

  // Arm 1 has crept for a while when arm 5 turns out, so it has less than 180 to share.
  _ = toy.tick([480, 0, 0, 0, 0, 0, 0, 0])
  for _ in 0..=gap { _ = toy.tick(cloak.no_pushes) }
  _ = toy.tick([0, 0, 0, 0, 480, 0, 0, 0])
  first = run_to_snap(edit toy)
  expect run_to_snap(edit toy) == first + gap
  expect toy.pop.count == count and toy.pop.snaps == 2
}

test "each pop is counted for as long as the squid keeps gliding" {
  var toy = Toy()
  for count in 1..=4 {
    _ = toy.tick([480; 8])
    _ = run_to_snap(edit toy)
    expect toy.pop.count == count and toy.pop.released == 1440 * count
  }
}

test "the pop figure has all the snaps and all the distance since the squid was last at rest" (
  moves: [(Pushes, u8, u8)],
) {
  var toy = Toy(), snaps = List<Flash>(), meters = 0.0
  for (pushes, held, rested) in moves {
    for tick in 0..Int(held) + rested {
      before = toy.swim
      new_snaps =
        toy.tick(if tick < held { pushes } else { cloak.no_pushes }).filter(it => it.is_snap)
      if before.energy == 0 and not new_snaps.is_empty() { (snaps, meters) = ([], 0.0) }
      snaps.extend(new_snaps)
      meters += (toy.swim.position - before.position).length() * 0.15
      expect toy.pop.released == snaps.sum(it => it.released)
      expect toy.pop.stored == snaps.sum(it => it.stored)
      expect toy.pop.meters.is_near(meters, 0.000001)
    }
  }
}
