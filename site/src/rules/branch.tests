import ./lever { middle }

// The keep and its sandbag hang against a turret and a belfry.
const towers = Branch.arm(3, middle, :tower(4, :turret, :bare), :tower(5, :belfry, :bare))
const sample = Branch.arm(0, middle, :tower(1, :keep, :sandbag(2, 4)), towers)

test "a load is the sum of the weights below" {
  expect sample.load() == 19
  expect sample.lever() == Lever { pivot: middle, left_load: 14, right_load: 5 }
  expect Branch.bare.load() == 0
}

test "each piece is listed with its hook" {
  expect sample.pieces(:balloon).map(piece => piece.hook)
    == [:balloon, :left_end(0), :under(1), :right_end(0), :left_end(3), :right_end(3)]
}

test "a piece is found with all that hangs below it" {
  expect sample.find(3) == towers
  expect sample.find(2) == :sandbag(2, 4)
  expect sample.find(9) == :bare
}

test "balancing reaches an arm that hangs under a tower" {
  balanced = Branch.tower(6, :hall, sample).balanced()
  expect balanced.find(0).lever()?.pivot == Pivot { left: 5, right: 14 }
  expect balanced.find(3).lever()?.pivot == Pivot { left: 3, right: 2 }
}
