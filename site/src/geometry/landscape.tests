test "the light blends between heights, and holds when the castle overshoots the top" {
  expect light_at(0.0) == lights[0]
  expect light_at(500.0).zenith == vec3(55.0, 121.0, 195.0)
  expect light_at(3200.0) == light_at(3000.0)
}
