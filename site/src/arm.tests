const resting = Arm.normal(0)

const alone = Setting {
  rubber: :classic,
  push: 0,
  stiffness: 400,
  left: resting,
  right: resting,
  is_held: false,
  cloak_memory: 0,
}

fn turned(memory: Int) -> Arm { :flipped(Stretch { memory, energy: 300, tug: 0 }) }

test "a push has to beat the arm's stiffness, and a tie isn't enough" {
  expect not resting.next(Setting { ..alone, push: 400, is_held: true }).is_flipped()
  expect resting.next(Setting { ..alone, push: 401, is_held: true }).is_flipped()
}

test "a flipped neighbor does part of the work" {
  helped = Setting { ..alone, left: turned(200), is_held: true }
  expect not resting.next(Setting { ..helped, push: 230 }).is_flipped()
  expect resting.next(Setting { ..helped, push: 231 }).is_flipped()
}

test "a flipped arm goes home once its memory is weaker than its neighbors' pull" {
  expect turned(80).next(alone) == turned(79)
  expect not turned(79).next(alone).is_flipped()
}

test "a neighbor's recoil sets off an arm that's nearly ready, but not one that was held long" {
  jolted = Setting { ..alone, left: turned(79).next(alone) }
  expect not turned(229).next(jolted).is_flipped()
  expect turned(230).next(jolted).is_flipped()
}

test "the lightest touch pins a flipped arm" {
  expect turned(0).next(Setting { ..alone, push: 1, is_held: true }).is_flipped()
}

test "an arm turns out with the cloak's memory or with 180, and always with 200 mJ" {
  (cloak_memory, memory) = each((0, 180), (179, 180), (181, 181), (480, 480))
  pushed = Setting { ..alone, push: 401, is_held: true, cloak_memory }
  expect resting.next(pushed) == :flipped(Stretch { memory, energy: 200, tug: 0 })
}
