fn balanced(left_load: Load, right_load: Load) -> Lever {
  Lever { pivot: best_pivot(left_load, right_load), left_load, right_load }
}

test "the pivot goes nearer to the heavier end" {
  expect best_pivot(7, 3) == Pivot { left: 3, right: 7 }
  expect balanced(7, 3).is_level()
}

test "the heavier end sinks" {
  expect Lever { pivot: middle, left_load: 2, right_load: 5 }.torque() == 3
  expect Lever { pivot: middle, left_load: 5, right_load: 2 }.torque() == -3
}

test "five to one is the most that an arm can level" {
  expect balanced(10, 2).is_level() and balanced(2, 10).is_level()
  expect balanced(11, 2).is_marked() and balanced(2, 11).is_marked()
}

test "an arm with one bare end is marked, and one with two is level" {
  expect balanced(0, 1).is_marked()
  expect balanced(0, 0).is_level()
}

test "an arm isn't marked until its pivot has gone as far as it can" {
  expect not Lever { pivot: middle, left_load: 0, right_load: 9 }.is_marked()
}
