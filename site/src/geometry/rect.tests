test "a pixel is found in the picture, allowing for the bands beside it" {
  frame = Rect { left: -100.0, top: 0.0, right: 100.0, bottom: 100.0 }
  wide = vec2(800.0, 200.0)
  expect frame.point_at(vec2(200.0, 0.0), wide) == vec2(-100.0, 0.0)
  tall = vec2(100.0, 250.0)
  expect frame.point_at(vec2(100.0, 150.0), tall) == vec2(100.0, 100.0)
}
