test "the whole board shows, in a wide picture or a tall one" {
  camera = Camera { aspect: F32(each(0.4, 1.0, 3.0)) }
  (top_left, bottom_right) = (camera.place_at(vec2(0, 0)), camera.place_at(vec2(1, 1)))
  expect top_left.x < 0 and top_left.y < 0 and bottom_right.x > 300 and bottom_right.y > 230
}

test "the camera closes in on its subject, and draws back when there's none" {
  var camera = Camera {}
  for _ in 0..300 { camera.glide(vec2(20, 30)) }
  expect (camera.place_at(vec2(0.5, 0.5)) - vec2(20, 30)).length() < 0.1 and camera.zoom > 2

  for _ in 0..300 { camera.glide(none) }
  expect (camera.place_at(vec2(0, 0)) - Camera {}.place_at(vec2(0, 0))).length() < 0.1
}
