import ./branch { Branch }
import ./lever { middle }

fn keep_against(right: Branch) -> Mobile {
  Mobile.of(:tower(9, :hall, :arm(0, middle, :tower(1, :keep, :bare), right)))
    else panic("its ids differ")
}

test "a sandbag goes under a tower, beside a sandbag, or on an arm's lighter end" {
  mobile = keep_against(:sandbag(2, 4))
  expect hook_for_sandbag(mobile, 1) == :under(1)
  expect hook_for_sandbag(mobile, 2) == :right_end(0)
  expect hook_for_sandbag(mobile, 0) == :right_end(0)
  expect hook_for_sandbag(keep_against(:tower(2, :chapel, :sandbag(3, 9))), 0) == :left_end(0)
}

test "with nothing chosen, an arm's bare end comes before a tower's hook" {
  expect hook_for_sandbag(keep_against(:sandbag(2, 4)), none) == :under(1)
  expect hook_for_sandbag(keep_against(:arm(2, middle, :sandbag(3, 1), :bare)), none)
    == :right_end(2)
}

test "an arm whose ends weigh the same takes it on the right" {
  expect hook_for_sandbag(keep_against(:tower(2, :chapel, :sandbag(3, 5))), 0) == :right_end(0)
}

test "with no bare hook, it goes to the last one in the list" {
  tree = Branch.arm(0, middle, :sandbag(1, 4), :tower(2, :keep, :sandbag(3, 1)))
  expect hook_for_sandbag(Mobile.of(tree) else panic("its ids differ"), none) == :under(2)
}
