// What's in the picture, in windows of any shape.
import ./arrow
import ./camera { Lens }
import ./geometry { point, ramp }
import ./pop { Pop }
import ./rubber { Rubber }
import ./shape { Shape }

const windows = [
  point(1280, 720), point(390, 844), point(1920, 480), point(320, 568), point(380, 600),
  point(667, 340), point(800, 800), point(3840, 960), point(300, 1500),
]

// Points all over the squid, in the sea, as paint/ draws it.
fn squid_points(squid: Toy) -> List<Point> {
  var points = List<Point>()
  surface = Shape(squid.pose)
  for line in surface.web + surface.arms { points.extend(line.map(at => shape.flat(at))) }
  stretch = shape.head_stretch(squid.pose)
  for step in 0..16 {
    around = geometry.turned(point(1, 0), F64(step) * 0.4)
    mantle = point(0, -0.88) + around.times(point(0.62, 0.88))
    fin = point(0.33, -1.3) + geometry.turned(point(0.74, 0), F64(step) * 0.11 - 0.65)
    for at in [mantle, mantle.mix(point(0, -0.88), 0.5), fin, fin.times(point(-1, 1))] {
      points.push(at.times(point(0.95 / stretch, stretch)))
    }
  }

  rush = ramp(2, 20, squid.swim.speed())
  points.map(
    at => squid.swim.position
      + geometry.turned(at.times(point(1 - 0.3 * rush, 1 + 0.15 * rush)), squid.swim.heading)
  )
}

fn run(edit world: World, pushes: Pushes, ticks: Int, is_calm: Bool) {
  for _ in 0..ticks { _ = world.tick(pushes, none, is_calm) }
}

// Turns the squid for each of `turns`, by about 30 degrees in Classic, 15 in Quick and 60 in Tough.
fn turned_world(turns: Int, is_calm: Bool, rubber: Rubber) -> World {
  var world = World { squid: Toy(rubber: rubber), water: Sea(1), camera: Camera(is_calm: is_calm) }
  for _ in 0..turns {
    run(edit world, [0, 480, 480, 0, 0, 0, 0, 0], 1, is_calm)
    run(edit world, cloak.no_pushes, if rubber == :tough { 185 } else { 125 }, is_calm)
  }

  world
}

// It ends as all eight arms snap.
fn big_pop(turns: Int, is_calm: Bool, rubber: Rubber = :classic, held: Int = 300) -> World {
  var world = turned_world(turns, is_calm, rubber)
  run(edit world, [480; 8], 1 + held, is_calm)
  run(edit world, cloak.no_pushes, rubber.first_memory - 38 + held, is_calm)
  expect world.squid.pop is Pop { count: 1, snaps: 8, .. }
  world
}

fn expect_in_view(world: World) {
  points = squid_points(world.squid)
  for size in windows {
    lens = world.camera.lens(size)
    expect points.all(at => lens.shows(lens.to_screen(at), -4))
  }
}

fn expect_glide_in_view(take world: World, is_calm: Bool) {
  while world.squid.swim.energy > 0 {
    expect_in_view(world)
    run(edit world, cloak.no_pushes, 1, is_calm)
  }
}

test "the whole squid stays in any window through a big pop, whichever way it's heading" {
  set_time_limit(240s)
  is_calm = each(false, true)
  expect_glide_in_view(big_pop(each(0..12), is_calm, held: each(0, 100, 300)), is_calm)
}

test "the whole squid stays in any window through Quick's pops and Tough's" {
  set_time_limit(240s)
  is_calm = each(false, true)
  (rubber, held) =
    each((Rubber.quick, 0), (Rubber.quick, 100), (Rubber.tough, 0), (Rubber.tough, 400))
  expect_glide_in_view(big_pop(each(0..18), is_calm, rubber: rubber, held: held), is_calm)
}

// A hurried cloak has had no time to sag, and after the shortest holds it's still turning out.
test "the whole squid stays in any window through a hurried pop" {
  set_time_limit(240s)
  (is_calm, rubber) = (each(false, true), Rubber.all[each(0..3)])
  var world = turned_world(each(0..12), is_calm, rubber)
  run(edit world, cloak.no_pushes, 300, is_calm)
  run(edit world, [480; 8], each(1, 13, 401), is_calm)
  world.squid.hurry()
  while world.squid.is_hurried { run(edit world, cloak.no_pushes, 1, is_calm) }
  expect world.squid.pop is Pop { count: 1, snaps: 8, .. }
  expect_glide_in_view(world, is_calm)
}

test "the whole squid stays in any window through the fastest run of hurried pops" {
  set_time_limit(240s)
  (is_calm, rubber) = (each(false, true), Rubber.all[each(0..3)])
  var world = turned_world(each(0, 2, 3, 6, 10), is_calm, rubber)
  run(edit world, [480; 8], 400, is_calm)
  for _ in 0..10 {
    world.squid.hurry()
    for tick in 0..31 {
      run(edit world, if tick == 15 { [480; 8] } else { cloak.no_pushes }, 1, is_calm)
      expect_in_view(world)
    }
  }

  expect world.squid.pop is Pop { count: 10, snaps: 80, .. }
}

// The arrow's ink reaches 12 pixels from its middle.
fn expect_clear_arrow(lens: Lens, squid: Toy, points: [Point], toward: Point) {
  at = arrow.place(lens, squid, toward) else panic("there's no room for the arrow")
  expect lens.shows(at, -12)
  expect points.all(part => (lens.to_screen(part) - at).length() > 16)
}

test "the arrow stays in any window and off the squid through a big pop" {
  set_time_limit(240s)
  is_calm = each(false, true)
  (rubber, held) = each((Rubber.classic, 300), (Rubber.tough, 400))
  var world = big_pop(each(0, 2, 3, 6, 9), is_calm, rubber: rubber, held: held)
  while world.squid.swim.energy > 0 {
    points = squid_points(world.squid)
    for size in windows {
      for angle in [0.0, 0.6, 1.6, 3.1] {
        toward = geometry.turned(world.squid.swim.direction(), angle)
        expect_clear_arrow(world.camera.lens(size), world.squid, points, toward)
      }
    }

    run(edit world, cloak.no_pushes, 10, is_calm)
  }
}

type Pixels = Int where 280 <= it <= 4000
type Degrees = Int where 0 <= it < 360

test "whatever is done to the squid, the arrow stays in the window and off it" (
  rubber: Rubber,
  moves: [(Pushes, u8, u8, Degrees); 4],
  width: Pixels,
  height: Pixels,
) {
  set_time_limit(240s)
  var squid = Toy(rubber: rubber), view = Camera()
  for (pushes, held, rested, degrees) in moves {
    for tick in 0..Int(held) + rested {
      _ = squid.tick(if tick < held { pushes } else { cloak.no_pushes })
      view.follow(squid.swim, rubber: rubber, bend: squid.pose.mean_bend())
    }

    toward = geometry.turned(point(0, -1), F64(degrees).to_radians())
    expect_clear_arrow(
      view.lens(point(F64(width), F64(height))),
      squid,
      squid_points(squid),
      toward,
    )
  }
}

test "specks reach all four edges of any window through a big pop" {
  set_time_limit(240s)
  is_calm = each(false, true)
  (rubber, held) = each((Rubber.classic, 300), (Rubber.tough, 400))
  var world = big_pop(each(0, 3, 6), is_calm, rubber: rubber, held: held)
  while world.squid.swim.energy > 0 {
    for size in windows {
      lens = world.camera.lens(size)
      shares = world.water.specks_in(lens).map(speck => lens.to_screen(speck.position).over(size))
      shown = shares.filter(at => 0 <= at.x <= 1 and 0 <= at.y <= 1)
      expect shown.any(at => at.x < 0.1) and shown.any(at => at.x > 0.9)
      expect shown.any(at => at.y < 0.1) and shown.any(at => at.y > 0.9)
    }

    run(edit world, cloak.no_pushes, 30, is_calm)
  }
}
