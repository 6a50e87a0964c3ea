// Where a pivot can be slid by hand. An arm that carries N stone has a notch at every Nth of its
// length between the beads, and one at each bead.
import ./lever { Load, Pivot, middle, most_leverage }
import ./specs { is_notch, is_step, lies_between }

pub type Way = left | right

// Returns the first notch that way from `pivot`, on an arm that carries `load`.
pub fn next_notch(pivot: Pivot, load: Load, way: Way) -> Pivot? {
  claim (result is none)
    == if way == :left { pivot.right == 5 * pivot.left } else { pivot.left == 5 * pivot.right }
  claim if result is some(next) {
    is_notch(next, load)
      and if way == :left { is_step(next, pivot, load) } else { is_step(pivot, next, load) }
  }

  if way == :right { return next_to_the_right(pivot, load) }
  next = mirrored(try next_to_the_right(mirrored(pivot), load))
  prove every nths: Int { not lies_between(next, pivot, nths, load) } by {
    prove not lies_between(mirrored(pivot), mirrored(next), load - nths, load)
  }

  next
}

// Lists an arm's notches from its left bead to its right.
pub fn every_notch(load: Load) -> List<Pivot> {
  var pivot = Pivot { left: 1, right: most_leverage }
  var notches: List<Pivot> = [pivot]
  while next_to_the_right(pivot, load) is some(next) {
    notches.push(next)
    pivot = next
  }

  notches
}

fn next_to_the_right(pivot: Pivot, load: Load) -> Pivot? {
  claim (result is none) == (pivot.left == 5 * pivot.right)
  claim if result is some(next) { is_notch(next, load) and is_step(pivot, next, load) }

  if pivot.left == pivot.right * most_leverage { return none }
  left = load * pivot.left / (pivot.left + pivot.right) + 1
  right = load - left
  if left >= right * most_leverage { return Pivot { left: most_leverage, right: 1 } }

  // The middle always has the same numbers, so an arm that hangs from it equals a new one.
  if left == right { middle } else { Pivot { left, right } }
}

fn mirrored(pivot: Pivot) -> Pivot { Pivot { left: pivot.right, right: pivot.left } }
