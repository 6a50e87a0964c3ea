import ./branch { Branch }
import ./helpers { mobile_of }
import ./lever { middle }

fn keep_against(right: Branch) -> Mobile {
  mobile_of(:tower(9, :hall, :arm(0, middle, :tower(1, :keep, :bare), right)))
}

test "a sandbag goes under a tower, beside a sandbag, or on an arm's lighter end" {
  mobile = keep_against(:sandbag(2, 4))
  expect hook_for_sandbag(mobile, 1) == :under(1)
  expect hook_for_sandbag(mobile, 2) == :right_end(0)
  expect hook_for_sandbag(mobile, 0) == :right_end(0)
  expect hook_for_sandbag(keep_against(:tower(2, :chapel, :sandbag(3, 9))), 0) == :left_end(0)
}

test "with nothing chosen, an arm's bare end comes before a tower's hook" {
  expect hook_for_sandbag(keep_against(:sandbag(2, 4)), none) == :under(1)
  expect hook_for_sandbag(keep_against(:arm(2, middle, :sandbag(3, 1), :bare)), none)
    == :right_end(2)
}

test "an arm whose ends weigh the same takes it on the right" {
  expect hook_for_sandbag(keep_against(:tower(2, :chapel, :sandbag(3, 5))), 0) == :right_end(0)
}

fn hook_between(left: Branch, right: Branch) -> Hook {
  hook_for_sandbag(mobile_of(:arm(0, middle, left, right)), none)
}

test "with no bare hook, it goes by the sandbag with the fewest pieces above, or the first such" {
  keep = Branch.tower(2, :keep, :sandbag(3, 1))
  pair = Branch.arm(4, middle, :sandbag(6, 9), :sandbag(5, 1))
  expect hook_between(:sandbag(1, 4), keep) == :left_end(0)
  expect hook_between(keep, :sandbag(1, 4)) == :right_end(0)

  // A tower counts as much as an arm does.
  expect hook_between(keep, pair) == :under(2) and hook_between(pair, keep) == :left_end(4)
}
