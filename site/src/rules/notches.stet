// Where a pivot can be slid by hand. An arm that carries N stone has a notch at every Nth of its
// length between the beads, and one at each bead.
import ./lever { Lever, Load, Pivot, middle, most_leverage }

pub type Way = left | right

// Returns the first notch that way from `pivot`, on an arm that carries `load`.
pub fn next_notch(pivot: Pivot, load: Load, way: Way) -> Pivot? {
  claim (result is none)
    == if way == :left { pivot.right == 5 * pivot.left } else { pivot.left == 5 * pivot.right }
  claim if result is some(next) {
    is_notch(next, load)
      and if way == :left { is_step(next, pivot, load) } else { is_step(pivot, next, load) }
  }

  if way == :right { return next_to_the_right(pivot, load) }
  next = mirrored(try next_to_the_right(mirrored(pivot), load))
  prove every nths: Int { not lies_between(next, pivot, nths, load) } by {
    prove not lies_between(mirrored(pivot), mirrored(next), load - nths, load)
  }

  next
}

// Lists an arm's notches from its left bead to its right.
pub fn every_notch(load: Load) -> List<Pivot> {
  var pivot = Pivot { left: 1, right: most_leverage }
  var notches: List<Pivot> = [pivot]
  while next_to_the_right(pivot, load) is some(next) {
    notches.push(next)
    pivot = next
  }

  notches
}

fn next_to_the_right(pivot: Pivot, load: Load) -> Pivot? {
  claim (result is none) == (pivot.left == 5 * pivot.right)
  claim if result is some(next) { is_notch(next, load) and is_step(pivot, next, load) }

  if pivot.left == pivot.right * most_leverage { return none }
  left = load * pivot.left / (pivot.left + pivot.right) + 1
  right = load - left
  if left >= right * most_leverage { return Pivot { left: most_leverage, right: 1 } }

  // The middle always has the same numbers, so an arm that hangs from it equals a new one.
  if left == right { middle } else { Pivot { left, right } }
}

fn mirrored(pivot: Pivot) -> Pivot { Pivot { left: pivot.right, right: pivot.left } }

spec fn is_notch(pivot: Pivot, load: Int) -> Bool {
  pivot.left + pivot.right == load
    or (pivot.left == pivot.right and load > 0 and load % 2 == 0)
    or pivot.left == 5 * pivot.right
    or pivot.right == 5 * pivot.left
}

// `first` is left of `second`, and no Nth of the arm's length lies between them.
spec fn is_step(first: Pivot, second: Pivot, load: Int) -> Bool {
  first.left * second.right < second.left * first.right
    and every nths: Int { not lies_between(first, second, nths, load) }
}

spec fn lies_between(first: Pivot, second: Pivot, nths: Int, load: Int) -> Bool {
  nths * (first.left + first.right) > load * first.left
    and nths * (second.left + second.right) < load * second.left
}

// If Balance could level an arm, there's always another notch toward the end that sinks, and that
// never tips it the other way. The notches run out, so sliding on that way levels it exactly.
pub proof fn sliding_never_misses_level(lever: Lever, load: Load) {
  require load == lever.left_load + lever.right_load and not lever.is_level()
  require lever.left_load <= 5 * lever.right_load and lever.right_load <= 5 * lever.left_load

  spec way = if lever.torque() > 0 { Way.right } else { Way.left }
  claim next_notch(lever.pivot, load, way) is some(next)
    and if way == :right {
      lever.left_load * next.left <= lever.right_load * next.right
    } else {
      lever.left_load * next.left >= lever.right_load * next.right
    }

  // The level notch is this many Nths from the left end.
  nths = lever.right_load
  from = lever.pivot
  if next_notch(from, load, way) is some(next) {
    prove if way == :right {
      not lies_between(from, next, nths, load)
    } else {
      not lies_between(next, from, nths, load)
    }
  }
}
