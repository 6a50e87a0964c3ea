// The rules that aren't about any one call. They hold of any mobile at all, whatever was done to
// make it.
import ./branch { Id, Piece }
import ./flight { altitude }
import ./lemmas {
  a_swap_undoes_itself, each_piece_uses_one_id, hook_is_above, no_id_is_out_of_range,
  no_piece_is_over_ten_stone,
}
import ./lever { Lever, Load, Pivot }
import ./mobile { Mobile }
import ./notches { Way, next_notch }
import ./specs {
  after_swap, are_apart, branch_at, hangs, has_hook, lies_between, piece_count, total_weight,
}

// A piece's hook is really there, and the piece is on no other.
pub proof fn every_piece_has_exactly_one_parent(mobile: Mobile, piece: Piece, other: Piece) {
  require hangs(mobile.root, :balloon, piece)
  claim piece.hook == :balloon or has_hook(mobile.root, piece.hook)
  claim if hangs(mobile.root, :balloon, other) and other.id == piece.id { other == piece }
}

// A piece's hook is neither its own, nor on anything below it.
pub proof fn no_branch_hangs_from_itself(mobile: Mobile, piece: Piece) {
  require hangs(mobile.root, :balloon, piece)
  claim not has_hook(branch_at(mobile.root, piece.id), piece.hook)

  hook_is_above(mobile.root, :balloon, piece)
}

// Two pieces that have swapped can swap again, and that restores the mobile exactly.
pub proof fn a_second_swap_restores_it(mobile: Mobile, first: Id, second: Id) {
  require are_apart(mobile.root, first, second)

  spec once = after_swap(mobile.root, first, second)
  claim are_apart(once, first, second) and after_swap(once, first, second) == mobile.root

  no_id_is_out_of_range(mobile.root)
  a_swap_undoes_itself(
    mobile.root,
    first,
    branch_at(mobile.root, first),
    second,
    branch_at(mobile.root, second),
  )
}

// No mobile can be loaded so heavily that working out a lever or an altitude would panic.
pub proof fn every_load_is_in_range(mobile: Mobile, id: Id) {
  claim piece_count(mobile.root) <= 48
  claim total_weight(branch_at(mobile.root, id)) <= total_weight(mobile.root) <= 480
  claim Load.of(480) is not none

  each_piece_uses_one_id(mobile.root)
  no_piece_is_over_ten_stone(mobile.root, id)
}

// Nobody is told to give up on an arm that some pivot would level.
pub proof fn a_marked_arm_has_no_level_pivot(lever: Lever, other: Pivot) {
  claim if lever.is_marked() {
    lever.left_load * other.left != lever.right_load * other.right
  }
}

// If Balance could level an arm, there's always another notch toward the end that sinks, and that
// never tips it the other way. The notches run out, so sliding on that way levels it exactly.
pub proof fn sliding_never_misses_level(lever: Lever, load: Load) {
  require load == lever.left_load + lever.right_load and not lever.is_level()
  require lever.left_load <= 5 * lever.right_load and lever.right_load <= 5 * lever.left_load

  spec way = if lever.torque() > 0 { Way.right } else { Way.left }
  claim next_notch(lever.pivot, load, way) is some(next)
    and if way == :right {
      lever.left_load * next.left <= lever.right_load * next.right
    } else {
      lever.left_load * next.left >= lever.right_load * next.right
    }

  // The level notch is this many Nths from the left end.
  nths = lever.right_load
  from = lever.pivot
  if next_notch(from, load, way) is some(next) {
    prove if way == :right {
      not lies_between(from, next, nths, load)
    } else {
      not lies_between(next, from, nths, load)
    }
  }
}

pub proof fn a_lighter_castle_floats_higher(lighter: Load, heavier: Load) {
  require lighter < heavier
  claim altitude(lighter) > altitude(heavier) or altitude(lighter) == 0 and lighter >= 70
}
