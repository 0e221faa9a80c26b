import random

test "a flash stays on the screen for half a second, and is counted once" {
  var toy = Toy()
  for _ in 0..50 { _ = toy.tick([480, 0, 0, 0, 0, 0, 0, 0]) }
  expect toy.flares.size == 1
  _ = toy.tick(cloak.no_pushes)
  expect toy.flares.is_empty() and toy.flash_count == 1
}

// Leaves the toy alone until its next snap, and gives the time of that on the toy's clock.
pub fn run_to_snap(edit toy: Toy) -> Int {
  while not toy.tick(cloak.no_pushes).any(flash => flash.is_snap) {}
  toy.ticks
}

// These figures were recorded from the toy as it was when Classic was its only rubber.
test "ten minutes of fiddling in Classic go just as they always have" {
  var toy = Toy(), rng = random.new(14), flash_ticks = 0
  while toy.ticks < 60_000 {
    var pushes = cloak.no_pushes
    for _ in 0..=rng.below(8) { pushes[rng.below(8)] = rng.below(1001) }
    (held, rested) = (rng.below(400), rng.below(500))
    for tick in 0..held + rested {
      flashes = toy.tick(if tick < held { pushes } else { cloak.no_pushes })
      flash_ticks += flashes.size * toy.ticks
    }
  }

  expect toy.flash_count == 680 and flash_ticks == 21_828_670
  expect toy.cloak.work_done == 147_285 and toy.cloak.released == 128_890
  expect toy.swim.position.x.is_near(-654.063, 0.001)
  expect toy.swim.position.y.is_near(-596.017, 0.001)
}

test "the rubber can't change from a pop's first push to the end of its glide" {
  var toy = Toy()
  _ = toy.tick([1; 8])
  toy.change_rubber(:tough)
  _ = toy.tick([480; 8])
  while toy.cloak.flipped_count() > 0 or toy.swim.energy > 0 {
    toy.change_rubber(:tough)
    expect toy.cloak.rubber == :classic
    _ = toy.tick(cloak.no_pushes)
  }

  toy.change_rubber(:tough)
  expect toy.cloak.rubber == :tough and toy.pop.released == 1440 and toy.flash_count == 16
}

fn run(edit toy: Toy, pushes: Pushes, ticks: Int) {
  for _ in 0..ticks { _ = toy.tick(pushes) }
}

// Each arm that snaps before all are home, with the ticks since the call.
fn snap_times(edit toy: Toy) -> List<(Int, Int)> {
  var times = List<(Int, Int)>(), ticks = 0
  while toy.cloak.flipped_count() > 0 {
    ticks += 1
    for flash in toy.tick(cloak.no_pushes) { times.push((flash.arm, ticks)) }
  }

  times
}

test "a hurried pop comes as soon as the arms have swung out, in any rubber, for one or all eight" {
  var toy = Toy(rubber: Rubber.all[each(0..3)])
  (held, delay) = each((1, 13), (13, 1), (500, 1))
  run(edit toy, each([0, 0, 480, 0, 0, 0, 0, 0], [480; 8]), held)
  toy.hurry()
  expect snap_times(edit toy).all(snap => snap.1 == delay) and not toy.is_hurried
}

// Some arms are left out of each push, or nearly every cloak would be wholly inside out.
test "from rest, a hurried toy does just what a patient one does, tick for tick from the snap" (
  rubber: Rubber,
  moves: [(Pushes, u8, u8, u8); 3],
) {
  var patient = Toy(rubber: rubber)
  for (forces, chosen, held, rested) in moves {
    var pushes = forces
    for index in 0..arm_count {
      if (chosen >> index) & 1 == 0 { pushes[index] = 0 }
    }

    run(edit patient, pushes, held)
    run(edit patient, cloak.no_pushes, rested / 3)
  }

  while patient.swim.energy > 0 { _ = patient.tick(cloak.no_pushes) }
  if patient.cloak.flipped_count() == 0 { return }
  var hasty = copy patient
  hasty.hurry()
  expect run_to_snap(edit hasty) <= patient.ticks + 13
  _ = run_to_snap(edit patient)
  for _ in 0..700 {
    expect hasty.cloak == patient.cloak and hasty.flash_count == patient.flash_count
    expect Pop { ..hasty.pop, last_snap_at: 0 } == Pop { ..patient.pop, last_snap_at: 0 }
    expect hasty.tick(cloak.no_pushes) == patient.tick(cloak.no_pushes)
  }

  expect hasty.swim.heading.is_near(patient.swim.heading, 0.000001)
}

test "a hurried rush is all home within 0.2 s, even if it's let go as its last arm turns out" {
  var toy = Toy(rubber: Rubber.all[each(0..3)]), pushes = cloak.no_pushes
  pushes[each(0..arm_count)] = 1000
  while toy.cloak.flipped_count() < 8 { _ = toy.tick(pushes) }
  toy.hurry()
  expect snap_times(edit toy).all(snap => snap.1 <= 17)
}

test "a press with every arm normal isn't kept, even if a push has begun" {
  var toy = Toy()
  _ = toy.tick(each(cloak.no_pushes, [100; 8]))
  toy.hurry()
  _ = toy.tick([480, 0, 0, 0, 0, 0, 0, 0])
  expect snap_times(edit toy) == [(0, 102)]
}

test "a press during a hold takes nothing from it, and the pop comes as it's let go" {
  var toy = Toy()
  run(edit toy, [480; 8], 50)
  toy.hurry()
  run(edit toy, [480; 8], 251)
  expect toy.flash_count == 8 and toy.cloak.stored() == 4000
  _ = toy.tick(cloak.no_pushes)
  expect toy.pop is Pop { snaps: 8, released: 3600, .. }
}

// Left alone, arm 5 snaps this many ticks after arm 1. They hold 219 and 220 mJ.
fn two_arms_apart(gap: Int) -> Toy {
  var toy = Toy()
  _ = toy.tick([480, 0, 0, 0, 0, 0, 0, 0])
  run(edit toy, cloak.no_pushes, gap + 1)
  run(edit toy, [0, 0, 0, 0, 480, 0, 0, 0], 20)
  toy
}

test "arms that would have snapped apart stay as far apart" {
  gap = each(5, 30, 31, 90)
  var toy = two_arms_apart(gap)
  toy.hurry()
  expect snap_times(edit toy) == [(0, 1), (4, 1 + gap)]
}

test "pressing in every tick neither squeezes one pop nor joins two" {
  (gap, hurried_gap, count) = each((5, 5, 1), (30, 30, 1), (31, 31, 2), (90, 31, 2))
  var toy = two_arms_apart(gap)
  start = toy.ticks
  while toy.cloak.flipped_count() > 0 {
    toy.hurry()
    _ = toy.tick(cloak.no_pushes)
  }

  expect toy.ticks == start + 1 + hurried_gap and toy.pop.count == count
  expect toy.pop.released == 198 + 197 and not toy.is_hurried
}

test "a press just after a snap is kept until that pop is over" {
  var toy = two_arms_apart(90)
  _ = run_to_snap(edit toy)
  toy.hurry()
  expect snap_times(edit toy) == [(4, 31)]
}
