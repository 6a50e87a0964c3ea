// Each pivot that presses of one button lead to.
fn presses(from: Pivot, load: Load, way: Way) -> List<(Int, Int)> {
  var found = List<(Int, Int)>(), pivot = from
  while next_notch(pivot, load, way) is some(next) {
    found.push((next.left, next.right))
    pivot = next
  }

  found
}

test "a pivot that's between notches goes to the next one, and on to the bead" {
  quarter = Pivot { left: 1, right: 3 }
  expect presses(quarter, 14, :left) == [(3, 11), (1, 5)]
  expect presses(quarter, 7, :right) == [(2, 5), (3, 4), (4, 3), (5, 2), (5, 1)]
}

test "a notch that's at a bead counts once" {
  expect presses(Pivot { left: 1, right: 5 }, 6, :right) == [(2, 4), (1, 1), (4, 2), (5, 1)]
}

test "an arm that carries one stone, or none, has only its beads" {
  expect presses(middle, each(0, 1), :left) == [(1, 5)]
  expect presses(Pivot { left: 1, right: 5 }, each(0, 1), :right) == [(5, 1)]
}

test "from either bead, presses level just the arms that Balance can" {
  for left_load in 0..40 {
    for right_load in 0..40 {
      for (bead, way) in [((1, 5), Way.right), ((5, 1), Way.left)] {
        stops = [bead] + presses(Pivot { left: bead.0, right: bead.1 }, left_load + right_load, way)
        expect stops.any(((left, right)) => left * left_load == right * right_load)
          == (left_load <= 5 * right_load and right_load <= 5 * left_load)
      }
    }
  }
}
