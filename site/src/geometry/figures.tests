import ../rules/branch { Branch }
import ../rules/castles { Castle }
import ../rules/lever { Pivot }
import ../rules/mobile { Mobile }
import ./plan { parts_of }

// One arm, with 6 stone on its left and 2 on its right.
fn arm_with(pivot: Pivot, turn: F64 = 0.0) -> Figure {
  mobile =
    Mobile.of(Branch.arm(0, pivot, :sandbag(1, 6), :sandbag(2, 2))) else panic("its ids differ")
  arrange(parts_of(mobile), (part, _) => Pose { ..part.rest, turn })[0]
}

test "a level arm is drawn level and divided as its pivot says, however it has turned" {
  arm = arm_with(Pivot { left: 2, right: 6 }, turn: each(0.0, 0.7, 3.0))
  wire = arm.wire()
  expect wire.left.y == wire.right.y
  expect (wire.right.x - arm.top.x).is_near(3.0 * (arm.top.x - wire.left.x), 0.001)
}

test "the heavy end is drawn lower, and the pivot stays on the wire" {
  arm = arm_with(Pivot { left: 3, right: 1 })
  expect arm.wire().left.y > arm.wire().right.y + 20.0
  expect (arm.wire().point(0.75) - arm.top).length() < 0.001
}

test "no two towers or sandbags overlap at rest" {
  figures = arrange(parts_of(each(Castle.all).mobile()), (part, _) => part.rest)
  solid = figures.filter(figure => figure.part.kind != :arm)
  for i, a in solid {
    for b in solid[..i] {
      is_beside = (a.top.x - b.top.x).abs() > size_of(a.part.kind).0 + size_of(b.part.kind).0
      expect is_beside or a.top.y > b.down(1.0).y
    }
  }
}
