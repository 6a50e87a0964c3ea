import ../rules/branch { Branch }
import ../rules/castles { Castle }
import ../rules/helpers { Sandbags, adding_then_cutting, changed, mobile_of }
import ../rules/lever { Pivot }
import ../rules/mobile { Mobile }
import ./plan { parts_of }

// One arm, with 6 stone on its left and 2 on its right.
fn arm_with(pivot: Pivot, turn: F64 = 0.0) -> Figure {
  mobile = mobile_of(Branch.arm(0, pivot, :sandbag(1, 6), :sandbag(2, 2)))
  arrange(parts_of(mobile), (part, _) => Pose { ..part.rest, turn })[0]
}

test "a level arm is drawn level and divided as its pivot says, however it has turned" {
  arm = arm_with(Pivot { left: 2, right: 6 }, turn: each(0.0, 0.7, 3.0))
  wire = arm.wire()
  expect wire.left.y == wire.right.y
  expect (wire.right.x - arm.top.x).is_near(3.0 * (arm.top.x - wire.left.x), 0.001)
}

test "the heavy end is drawn lower, and the pivot stays on the wire" {
  arm = arm_with(Pivot { left: 3, right: 1 })
  expect arm.wire().left.y > arm.wire().right.y + 20.0
  expect (arm.wire().point(0.75) - arm.top).length() < 0.001
}

test "no two towers or sandbags overlap at rest" {
  figures = arrange(parts_of(each(Castle.all).mobile()), (part, _) => part.rest)
  solid = figures.filter(figure => figure.part.kind != :arm)
  for i, a in solid {
    for b in solid[..i] {
      is_beside = (a.top.x - b.top.x).abs() > size_of(a.part.kind).0 + size_of(b.part.kind).0
      expect is_beside or a.top.y > b.down(1.0).y
    }
  }
}

test "any arm is drawn as its sums say, before and after Balance" (
  castle: Castle,
  cuts: List<u8>,
  sandbags: Sandbags,
) {
  var mobile = changed(castle, adding_then_cutting(sandbags, cuts))
  expect_true_arms(mobile)
  mobile.balance()
  expect_true_arms(mobile)
}

test "an arm is drawn as its sums say at or near either bead, with a bare end, or nearly level" {
  (left, right) = each((1, 5), (5, 1), (2, 9), (9, 2), (1, 1), (9999, 10_000), (10_000, 9999))
  for left_load in 0..=9 {
    for right_load in 0..=9 {
      arm = Branch.arm(0, Pivot { left, right }, sand(1, left_load), sand(2, right_load))
      expect_true_arms(mobile_of(arm))
    }
  }
}

fn sand(id: Id, weight: Int) -> Branch {
  if weight == 0 { :bare } else { :sandbag(id, weight) }
}

// The end with the larger load × length is lower, and the pivot divides the wire in its own ratio.
fn expect_true_arms(mobile: Mobile) {
  for figure in arrange(parts_of(mobile), (part, _) => part.rest) {
    :arm(_, pivot, left, right) = mobile.root.find(figure.id) else continue
    (left_sum, right_sum) = (left.load() * pivot.left, right.load() * pivot.right)
    wire = figure.wire()
    expect (wire.left.y > wire.right.y) == (left_sum > right_sum)
    expect (wire.left.y == wire.right.y) == (left_sum == right_sum)
    expect (wire.point(F64(pivot.left) / F64(pivot.left + pivot.right)) - figure.top).length()
      < 0.001
  }
}
