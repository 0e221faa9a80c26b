import ./cloak { ArmIndex }
import ./rubber { Rubber }

// Pops some arms, waits until all is still, and gives the animals that were met.
fn pop(edit body: Swim, edit animal: Animal, arms: [ArmIndex], rubber: Rubber) -> List<Species> {
  var met = List<Species>()
  for index in arms { body.kick(index, rubber.first_energy * 9 / 10) }
  for _ in 0..1000 {
    body.tick()
    if animal.tick(body) { met.push(animal.species) }
  }

  met
}

test "following the directions finds every animal once, and then starts again" {
  var body = Swim(), animal = Animal(), met = List<Species>()
  (rubber, pops) = each((Rubber.classic, 40), (Rubber.quick, 80), (Rubber.tough, 40))
  for _ in 0..pops {
    arms: List<ArmIndex> = match animal.side(body) {
      :left => [1]
      :right => [5]
      :ahead => [0, 1, 2, 3, 4, 5, 6, 7]
    }

    met.append(pop(edit body, edit animal, arms, rubber))
  }

  expect met[..6] == [:jelly, :angler, :dumbo, :gulper, :whale, :jelly]
}

test "however the squid wanders, an animal is within two good pops" (
  rubber: Rubber,
  pops: [[ArmIndex; 3]],
) {
  var body = Swim(), animal = Animal()
  for arms in pops {
    _ = pop(edit body, edit animal, arms, rubber)
    expect animal.distance(body) <= 36
  }
}
