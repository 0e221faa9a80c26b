fn lit(sea: Sea) -> List<Speck> { sea.specks.filter(speck => speck.glow > 0) }

test "a squid at rest disturbs nothing" {
  var sea = Sea(1)
  for _ in 0..50 { sea.tick(Swim()) }
  expect lit(sea).is_empty() and sea.slime.is_empty()
}

test "a pop lights a lane of specks, which fades, and there are always more ahead" {
  var sea = Sea(1), body = Swim()
  for index in 0..8 { body.kick(index, 450) }
  while body.energy > 0 {
    body.tick()
    sea.tick(body)
  }

  expect lit(sea).size > 100 and not sea.slime.is_empty()
  expect lit(sea).all(speck => speck.position.x.abs() < 6)
  expect sea.specks.count(speck => speck.position.y < body.position.y) > 800
  for _ in 0..700 { sea.tick(body) }
  expect lit(sea).is_empty() and sea.slime.is_empty()
}
