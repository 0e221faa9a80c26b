test "the tip of every arm can be pushed" {
  shape = Shape(Pose())
  index = each(0..arm_count)
  expect shape.target_at(flat(shape.arms[index][arm_steps])) == some(:arm(index))
}

test "the head can be pushed, and open water can't" {
  shape = Shape(Pose())
  expect shape.target_at(point(0, -1)) == some(:head)
  expect shape.target_at(each(point(2.5, 0), point(0, 3), point(0, -2.5))) is none
}

test "the web is joined to every arm" {
  shape = Shape(Pose())
  index = each(0..arm_count)
  expect shape.web[index * strips_per_arm] == shape.arms[index][..=web_rows]
}

test "at rest the smooth side faces outward" {
  shape = Shape(Pose())
  strip = each(0..strip_count)
  expect shape.normal(strip, 7).xz().dot(shape.web[strip][7].xz()) > 0
}

test "a press on an arm that lies over the head pushes that arm" {
  var rubber = cloak.Cloak(), posed = Pose()
  pushes: cloak.Pushes = [0, 0, 0, 480, 0, 0, 0, 0]
  for _ in 0..100 {
    _ = rubber.tick(pushes)
    posed.tick(rubber, pushes)
  }

  expect Shape(posed).target_at(point(0.35, -1)) == some(:arm(3))
  expect Shape(posed).target_at(point(-0.35, -1)) == some(:head)
}
