fn push_on(index: ArmIndex, force: Force) -> Pushes {
  var pushes = no_pushes
  pushes[index] = force
  pushes
}

fn run(edit cloak: Cloak, pushes: Pushes, ticks: Int) -> List<Flash> {
  var flashes = List<Flash>()
  for _ in 0..ticks { flashes.append(cloak.tick(pushes)) }
  flashes
}

fn arms_flipped_by(pushes: Pushes, rubber: Rubber = :classic) -> List<Int> {
  var cloak = Cloak(rubber: rubber)
  run(edit cloak, pushes, 100).map(flash => Int(flash.arm))
}

test "a weak push flips nothing, however long it lasts" {
  expect arms_flipped_by(push_on(0, 400)) == []
}

test "each arm gives way to one more than its own stiffness" {
  index = each(0..arm_count)
  (rubber, extra) = each((Rubber.classic, 0), (Rubber.quick, 0), (Rubber.tough, 35))
  resistance = [400, 385, 425, 395, 440, 380, 430, 410][index] + extra
  expect arms_flipped_by(push_on(index, resistance), rubber: rubber) == []
  expect arms_flipped_by(push_on(index, resistance + 1), rubber: rubber) == [index]
}

test "a gentle push flips just its own arm, and the hardest flips them all" {
  (index, rubber) = (each(0..arm_count), Rubber.all[each(0..3)])
  expect arms_flipped_by(push_on(index, 480), rubber: rubber) == [index]
  expect arms_flipped_by(push_on(index, 1000), rubber: rubber).size == 8
}

test "a middling push leaves the cloak lopsided" {
  // The neighbors feel 170 + 560 × 0.4 = 394, which beats 385 but not 410.
  expect arms_flipped_by(push_on(0, 560)) == [0, 1]
}

test "a hard push runs round both sides, and meets at the far arm" {
  order = arms_flipped_by(push_on(0, 1000))
  expect order.map(index => min(index, 8 - index)) == [0, 1, 1, 2, 2, 3, 3, 4]
}

test "an arm between two that are pushed follows them" {
  expect arms_flipped_by([0, 480, 0, 0, 0, 0, 0, 480]) == [1, 7, 0]
}

// Gives the ticks from letting go until the first snap, and the energy of the whole pop.
fn pop_after_holding(ticks: Int, rubber: Rubber = :classic) -> (Int, Int) {
  var cloak = Cloak(rubber: rubber), delay = 0
  _ = run(edit cloak, [480; 8], 1 + ticks)
  while cloak.tick(no_pushes).is_empty() { delay += 1 }
  (delay, cloak.released)
}

test "a longer hold makes a later and bigger pop, up to three seconds" {
  expect pop_after_holding(0) == (141, 1440)
  expect pop_after_holding(100) == (241, 2160)
  expect pop_after_holding(300) == (441, 3600)
  expect pop_after_holding(2000) == (441, 3600)
}

test "Quick is full after a hold of one second, and Tough after four" {
  expect pop_after_holding(0, rubber: :quick) == (61, 720)
  expect pop_after_holding(99, rubber: :quick) == (160, 1432)
  expect pop_after_holding(each(100, 2000), rubber: :quick) == (161, 1440)
  expect pop_after_holding(0, rubber: :tough) == (201, 2880)
  expect pop_after_holding(399, rubber: :tough) == (600, 5752)
  expect pop_after_holding(each(400, 2000), rubber: :tough) == (601, 5760)
}

fn ticks_to_come_home(rubber: Rubber) -> Int {
  if rubber == :tough { 700 } else { 500 }
}

type HoldTicks = Int where 1 <= it <= 450
type Outcome { flipped: Int, delay: Int, released: Int }

fn hold_and_let_go(rubber: Rubber, pushes: Pushes, ticks: Int) -> Outcome {
  var cloak = Cloak(rubber: rubber), delay = 0
  _ = run(edit cloak, pushes, ticks)
  flipped = cloak.flipped_count()
  while flipped > 0 and cloak.tick(no_pushes).is_empty() { delay += 1 }
  _ = run(edit cloak, no_pushes, ticks_to_come_home(rubber))
  Outcome { flipped, delay, released: cloak.released }
}

// The proof in histories.stet of a snap's size leaves out a hold during which more arms flip.
test "holding any push for longer never releases less" (
  rubber: Rubber,
  pushes: Pushes,
  ticks: HoldTicks,
  more: HoldTicks,
) {
  (short, long) =
    (hold_and_let_go(rubber, pushes, ticks), hold_and_let_go(rubber, pushes, ticks + more))
  expect long.released >= short.released and long.flipped >= short.flipped
  if long.flipped == short.flipped { expect long.delay >= short.delay }
}

// The ticks until the first snap, if the cloak were let go now.
fn ticks_until_snap(take cloak: Cloak) -> Int {
  var waited = 0
  while cloak.flipped_count() > 0 and cloak.tick(no_pushes).is_empty() { waited += 1 }
  waited
}

test "however a hold goes on, its first snap never comes more than 0.2 s sooner" (
  rubber: Rubber,
  moves: [(ArmIndex, Force, HoldTicks)],
) {
  var cloak = Cloak(rubber: rubber), longest = 0
  for (index, force, ticks) in moves {
    _ = run(edit cloak, push_on(index, max(force, 1)), ticks)
    waited = ticks_until_snap(cloak)
    expect waited >= longest - 20
    longest = max(longest, waited)
  }
}

test "an arm that joins a hold late can snap 0.2 s sooner, if both its neighbors are normal" {
  var cloak = Cloak()
  _ = run(edit cloak, [480, 480, 0, 0, 0, 0, 0, 0], 320)
  expect ticks_until_snap(cloak) == 421
  _ = run(edit cloak, push_on(4, 480), 1)
  expect ticks_until_snap(cloak) == 401
}

test "a drag at the end of a long hold doesn't bring any snap forward" {
  (drag_ticks, expected_wait) = each((0, 401), (30, 441))
  var cloak = Cloak()
  _ = run(edit cloak, push_on(0, 480), 320)
  _ = run(edit cloak, push_on(0, 1000), drag_ticks)
  expect ticks_until_snap(cloak) == expected_wait
}

test "after a rush, the first snap takes the other arms with it" {
  var cloak = Cloak(rubber: Rubber.all[each(0..3)])
  _ = run(edit cloak, push_on(each(0..arm_count), 1000), 60)
  expect cloak.flipped_count() == 8
  while cloak.tick(no_pushes).is_empty() {}
  _ = run(edit cloak, no_pushes, 4)
  expect cloak.flipped_count() == 0
}

test "whatever is done to it, the cloak comes home within five seconds, or seven in Tough" (
  rubber: Rubber,
  moves: [(Pushes, u8)],
) {
  var cloak = Cloak(rubber: rubber), flashes = List<Flash>()
  for (pushes, ticks) in moves { flashes.append(run(edit cloak, pushes, ticks)) }
  flashes.append(run(edit cloak, no_pushes, ticks_to_come_home(rubber)))
  expect cloak.flipped_count() == 0 and cloak.stored() == 0
  expect flashes.count(flash => flash.is_snap) * 2 == flashes.size
}
