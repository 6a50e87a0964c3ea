import ../rules/branch { Branch }
import ../rules/helpers { mobile_of }
import ./figures { arrange }
import ./plan { parts_of }

// It carries 14 stone, and its pivot is between two notches.
fn track(turn: F64) -> Track {
  arm = Branch.arm(0, Pivot { left: 3, right: 1 }, :sandbag(1, 9), :sandbag(2, 5))
  mobile = mobile_of(arm)
  Track.of(arrange(parts_of(mobile), (part, _) => Pose { ..part.rest, turn })[0])
    else panic("it's an arm")
}

test "a drag to the right passes each notch in order, even on an arm that has spun round" {
  dragged = track(each(0.0, -0.8, 1.57, 3.1))
  var passed = List<Pivot>()
  for distance in -200..200 {
    pivot = dragged.pivot_after(F64(distance) / 2.0)
    if passed.last() != pivot { passed.push(pivot) }
  }

  expect passed.map(pivot => "{pivot.left}:{pivot.right}").join(" ")
    == "1:5 3:11 4:10 5:9 6:8 1:1 8:6 9:5 10:4 3:1 11:3 5:1"
  expect dragged.pivot_after(0.0) == Pivot { left: 3, right: 1 }
}
