fn run(edit pose: Pose, edit cloak: Cloak, pushes: Pushes, ticks: Int) {
  for _ in 0..ticks {
    _ = cloak.tick(pushes)
    pose.tick(cloak, pushes)
  }
}

test "a flipped arm lifts its neighbors, and leaves the far side hanging" {
  var pose = Pose(), cloak = Cloak()
  run(edit pose, edit cloak, [480, 0, 0, 0, 0, 0, 0, 0], 100)
  expect pose.bend(0).root > 0.9
  expect 0.25 < pose.bend(each(1, 7)).root < 0.3
  expect pose.bend(4).root == 0
}

test "a cloak that's let go creeps before it snaps" {
  var pose = Pose(), cloak = Cloak()
  run(edit pose, edit cloak, [480; 8], 101)
  expect pose.mean_bend() > 0.9
  run(edit pose, edit cloak, no_pushes, 235)
  expect 0.6 < pose.mean_bend() < 0.64
  run(edit pose, edit cloak, no_pushes, 20)
  expect pose.mean_bend() < 0.1
}
