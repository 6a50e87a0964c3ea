// The law of the lever, in whole numbers, so that "level" never depends on rounding.
import json { Json }

// A bead near each end of an arm stops its pivot, so one side is at most this many times the other.
pub const most_leverage = 5

// In stone. No mobile has pieces enough to come near this limit, which keeps a torque in range.
pub type Load = Int where 0 <= it <= 10_000

// Where an arm hangs from, as the ratio of the lengths to its left and to its right.
pub data Pivot { left: Load, right: Load } where is_between_beads(left, right)
pub Pivot is Json

pub const middle = Pivot { left: 1, right: 1 }

fn is_between_beads(left: Int, right: Int) -> Bool {
  0 < left <= right * most_leverage and right <= left * most_leverage
}

// An arm's pivot, and the loads on its two ends. The wire itself weighs nothing.
pub data Lever { pivot: Pivot, left_load: Load, right_load: Load }

// This is positive when the right end sinks, and negative when the left end does.
pub fn Lever.torque(self) -> Int { @right_load * @pivot.right - @left_load * @pivot.left }

pub fn Lever.is_level(self) -> Bool {
  claim result == (@left_load * @pivot.left == @right_load * @pivot.right)

  @torque() == 0
}

// The mark that balancing leaves: the pivot is against a bead, and that end still sinks. It's
// worked out and not stored, so it can't outlive the loads that caused it.
pub fn Lever.is_marked(self) -> Bool {
  claim result
    == ((@left_load > 5 * @right_load and @pivot.right == 5 * @pivot.left)
      or (@right_load > 5 * @left_load and @pivot.left == 5 * @pivot.right))

  (@torque() > 0 and @pivot.left == @pivot.right * most_leverage)
    or (@torque() < 0 and @pivot.right == @pivot.left * most_leverage)
}

// Returns the pivot that levels these loads, or else the one at the heavier end's bead.
pub fn best_pivot(left_load: Load, right_load: Load) -> Pivot {
  claim {
    lever = Lever { pivot: result, left_load, right_load }
    lever.is_level() != lever.is_marked()
  }

  if left_load == right_load { return middle }
  if left_load > right_load * most_leverage { return Pivot { left: 1, right: most_leverage } }
  if right_load > left_load * most_leverage { return Pivot { left: most_leverage, right: 1 } }
  Pivot { left: right_load, right: left_load }
}

// The best pivot for this arm. One that's there already keeps its numbers, as 1:2 does for 2:4.
pub fn Lever.balanced_pivot(self) -> Pivot {
  claim {
    lever = Lever { ..self, pivot: result }
    lever.is_level() != lever.is_marked()
  }

  claim if @pivot.left * result.right == @pivot.right * result.left { result == @pivot }

  best = best_pivot(@left_load, @right_load)
  if @pivot.left * best.right == @pivot.right * best.left { @pivot } else { best }
}
