import ./cloak { Cloak, Pushes, no_pushes }

test "the tip of every arm can be pushed" {
  shape = Shape(Pose())
  index = each(0..arm_count)
  expect shape.target_at(flat(shape.arms[index][arm_steps])) == some(:arm(index))
}

test "the head can be pushed, and open water can't" {
  shape = Shape(Pose())
  expect shape.target_at(point(0, -1)) == some(:head)
  expect shape.target_at(each(point(2.5, 0), point(0, 3), point(0, -2.5))) is none
}

test "the web is joined to every arm" {
  shape = Shape(Pose())
  index = each(0..arm_count)
  expect shape.web[index * strips_per_arm] == shape.arms[index][..=web_rows]
}

test "at rest the smooth side faces outward" {
  shape = Shape(Pose())
  strip = each(0..strip_count)
  expect shape.normal(strip, 7).xz().dot(shape.web[strip][7].xz()) > 0
}

test "a press on an arm that lies over the head pushes that arm" {
  var cloak = Cloak(), posed = Pose()
  pushes: Pushes = [0, 0, 0, 480, 0, 0, 0, 0]
  for _ in 0..100 {
    _ = cloak.tick(pushes)
    posed.tick(cloak, pushes)
  }

  expect Shape(posed).target_at(point(0.35, -1)) == some(:arm(3))
  expect Shape(posed).target_at(point(-0.35, -1)) == some(:head)
}

fn shape_after(is_pressed: [Bool; arm_count], ticks: Int) -> Shape {
  var cloak = Cloak(), posed = Pose(), pushes = no_pushes
  for index in 0..arm_count {
    if is_pressed[index] { pushes[index] = 480 }
  }

  for _ in 0..ticks {
    _ = cloak.tick(pushes)
    posed.tick(cloak, pushes)
  }

  Shape(posed)
}

fn may_be_behind_head(at: Point3) -> Bool { at.z < 0.1 and at.x.abs() < 0.75 and flat(at).y < 0.1 }

test "in any pose, a press anywhere on the web pushes an arm" (
  is_pressed: [Bool; arm_count],
  ticks: u8,
) {
  shape = shape_after(is_pressed, ticks)
  for strip, thread in shape.web {
    next = shape.web[(strip + 1) % strip_count]
    for row in 0..web_rows {
      middle = (thread[row] + thread[row + 1] + next[row] + next[row + 1]) / 4.0
      target = shape.target_at(flat(middle))
      expect target is some(:arm(_)) or (target == some(:head) and may_be_behind_head(middle))
    }
  }
}

test "in any pose, a press on an arm that's in plain view pushes that arm" (
  is_pressed: [Bool; arm_count],
  ticks: u8,
  index: ArmIndex,
) {
  shape = shape_after(is_pressed, ticks)
  var others = List<Point3>()
  for step in 1..arm_count { others.extend(shape.arms[(index + step) % arm_count]) }
  for step in 3..=strip_count - 3 {
    others.extend(shape.web[(index * strips_per_arm + step) % strip_count])
  }

  for at in shape.arms[index] {
    may_be_hidden = may_be_behind_head(at)
      or others.any(other => other.z > at.z - 0.2 and (flat(other) - flat(at)).length() < 0.25)
    if not may_be_hidden { expect shape.target_at(flat(at)) == some(:arm(index)) }
  }
}
