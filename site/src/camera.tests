test "the squid's head stays on the screen through a full pop in each rubber" {
  size = each(point(1280, 720), point(390, 800))
  (rubber, released) = each((Rubber.classic, 450), (Rubber.quick, 180), (Rubber.tough, 720))
  var body = Swim(), camera = Camera()
  for index in 0..8 { body.kick(index, released) }
  while body.energy > 0 {
    body.tick()
    camera.follow(body, rubber: rubber)
    expect camera.lens(size).to_screen(body.position + point(0, -1.6)).y > 0
  }
}

test "a pop zooms the camera out, unless it's calm" {
  is_calm = each(false, true)
  var body = Swim(), camera = Camera()
  camera.follow(body, is_calm: is_calm)
  at_rest = camera.zoom
  body.kick(0, 3600)
  camera.follow(body, is_calm: is_calm)
  expect (camera.zoom == at_rest) == is_calm
}
