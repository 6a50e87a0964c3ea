// The lemmas that the claims rest on, and the words that only they use. None of this runs.
import ./branch { Branch, Hook, Id, Kind, Piece, Tower, max_pieces }
import ./lever { Pivot }
import ./specs {
  Move, after_move, branch_at, carries, copies, hangs, has_hook, has_no_repeats, has_pivot, hook_at,
  is_balanced, is_hook_of, is_in_use, is_lopsided, is_marked, listed, piece_count, tilts,
  total_weight, tower_count, unused_count, weight_count, what_stays, with_arrival, with_branch,
  with_gap_closed, with_swap,
}

// A piece that's on an arm's end is at the top of one of that arm's two branches.
pub proof fn is_on_its_arm(tree: Branch, here: Hook, top: Id, arm: Id) {
  require has_no_repeats(tree) and copies(tree, top) > 0
  claim if tree.id() != top and hook_at(tree, here, top).arm() == arm {
    copies(tree, arm) > 0 and is_end_of(branch_at(tree, arm), branch_at(tree, top))
  }

  if tree is :tower(id, _, below) and id != top { is_on_its_arm(below, :under(id), top, arm) }
  if tree is :arm(id, _, left, right) {
    if copies(left, top) > 0 { is_on_its_arm(left, :left_end(id), top, arm) }
    if copies(right, top) > 0 { is_on_its_arm(right, :right_end(id), top, arm) }
  }
}

pub spec fn is_end_of(arm: Branch, branch: Branch) -> Bool {
  arm is :arm(_, _, left, right) and (left == branch or right == branch)
}

// A piece's hook is on a piece above it, which stays when its branch is replaced.
proof fn a_hook_outlasts_its_branch(tree: Branch, here: Hook, top: Id, new: Branch) {
  require has_no_repeats(tree) and copies(tree, top) > 0

  spec hook = hook_at(tree, here, top)
  claim if tree.id() != top {
    has_hook(tree, hook) and has_hook(with_branch(tree, top, new), hook)
  }

  if tree is :tower(id, _, below) and id != top {
    a_hook_outlasts_its_branch(below, :under(id), top, new)
  }

  if tree is :arm(id, _, left, right) {
    if copies(left, top) > 0 { a_hook_outlasts_its_branch(left, :left_end(id), top, new) }
    if copies(right, top) > 0 { a_hook_outlasts_its_branch(right, :right_end(id), top, new) }
  }
}

// In a tree that the branch isn't leaving, a move takes no hook away, and brings only its own.
proof fn arriving_keeps_hooks(tree: Branch, here: Hook, move: Move, gap: Hook) {
  require copies(tree, move.top) == 0
  require not has_hook(move.moved, gap) and gap.owner() != move.new_arm
  claim has_hook(what_stays(tree, move), gap) == has_hook(tree, gap)
  claim has_hook(after_move(tree, here, move), gap) == has_hook(tree, gap)

  if tree is :tower(id, _, below) { arriving_keeps_hooks(below, :under(id), move, gap) }
  if tree is :arm(id, _, left, right) {
    arriving_keeps_hooks(left, :left_end(id), move, gap)
    arriving_keeps_hooks(right, :right_end(id), move, gap)
  }
}

proof fn closing_and_arriving_commute(stays: Branch, here: Hook, move: Move, gap: Hook) {
  require has_hook(stays, gap)
  claim with_gap_closed(with_arrival(stays, here, move), gap)
    == with_arrival(with_gap_closed(stays, gap), here, move)
}

// This arm has the moved branch on one end, and `other` on the other.
pub spec fn is_left_by(arm: Branch, move: Move, other: Branch) -> Bool {
  move.moved.id() == move.top
    and move.hook.arm() != move.new_arm
    and arm is :arm(id, _, left, right)
    and id == move.new_arm
    and ((left == move.moved and right == other) or (left == other and right == move.moved))
}

proof fn only_the_other_end_stays(arm: Branch, move: Move, other: Branch) {
  require has_no_repeats(arm) and is_left_by(arm, move, other)
  claim copies(other, move.top) == 0 and copies(arm, move.top) > 0
  claim what_stays(arm, move) == what_stays(other, move)
}

// The code takes the arm away, ties the branch on and then closes the gap. That comes to the same
// as the one step that the rule is written in.
pub proof fn closing_last_is_the_same(
  tree: Branch,
  here: Hook,
  move: Move,
  other: Branch,
  gap: Hook,
) {
  require has_no_repeats(tree) and not has_hook(tree, here)
  require is_left_by(branch_at(tree, move.new_arm), move, other)
  require gap == hook_at(tree, here, move.new_arm)
  require gap.owner() != move.new_arm and not has_hook(move.moved, gap)

  spec arm = move.new_arm
  spec rest = with_branch(tree, arm, other)
  claim copies(rest, move.top) == 0 and copies(tree, move.top) > 0
  claim with_gap_closed(after_move(rest, here, move), gap) == after_move(tree, here, move)

  if tree.id() == arm {
    only_the_other_end_stays(tree, move, other)

    // The gap is above this arm, so there's nothing to close down here.
    arriving_keeps_hooks(other, here, move, gap)
    return
  }

  if tree is :tower(id, _, below) {
    closing_last_is_the_same(below, :under(id), move, other, gap)
    prove copies(rest, move.top) == 0 and copies(tree, move.top) > 0
  } else if tree is :arm(id, pivot, left, right) {
    if copies(left, arm) > 0 {
      closing_last_is_the_same(left, :left_end(id), move, other, gap)
      a_hook_outlasts_its_branch(left, :left_end(id), arm, other)
      arriving_keeps_hooks(with_branch(left, arm, other), :left_end(id), move, gap)
      prove rest == :arm(id, pivot, with_branch(left, arm, other), right)
      prove copies(rest, move.top) == 0 and copies(tree, move.top) > 0
      prove with_gap_closed(what_stays(rest, move), gap) == what_stays(tree, move)
    } else {
      closing_last_is_the_same(right, :right_end(id), move, other, gap)
      a_hook_outlasts_its_branch(right, :right_end(id), arm, other)
      arriving_keeps_hooks(left, :left_end(id), move, gap)
      prove rest == :arm(id, pivot, left, with_branch(right, arm, other))
      prove gap != :left_end(id) and not has_hook(left, gap)
      prove copies(rest, move.top) == 0 and copies(tree, move.top) > 0
      prove with_gap_closed(what_stays(rest, move), gap) == what_stays(tree, move)
    }
  }

  a_hook_outlasts_its_branch(tree, here, arm, other)
  arriving_keeps_hooks(rest, here, move, gap)
  closing_and_arriving_commute(what_stays(rest, move), here, move, gap)
}

// Sliding a pivot moves no piece to another hook.
pub proof fn a_pivot_is_not_listed(
  tree: Branch,
  here: Hook,
  arm: Id,
  to: Pivot,
  left: Branch,
  right: Branch,
) {
  require has_no_repeats(tree)
  require copies(tree, arm) == 0
    or (branch_at(tree, arm) is :arm(_, _, west, east) and west == left and east == right)
  claim listed(with_branch(tree, arm, :arm(arm, to, left, right)), here) == listed(tree, here)

  if tree is :tower(id, _, below) and id != arm {
    a_pivot_is_not_listed(below, :under(id), arm, to, left, right)
  }

  if tree is :arm(id, _, west, east) and id != arm {
    a_pivot_is_not_listed(west, :left_end(id), arm, to, left, right)
    a_pivot_is_not_listed(east, :right_end(id), arm, to, left, right)
  }
}

// A piece's hook isn't in its own branch.
pub proof fn hook_is_outside(tree: Branch, here: Hook, top: Id) {
  require has_no_repeats(tree) and copies(tree, top) > 0
  require if here.owner() is some(above) { copies(tree, above) == 0 }
  claim if hook_at(tree, here, top).owner() is some(owner) {
    copies(branch_at(tree, top), owner) == 0
  }

  if tree is :tower(id, _, below) and id != top { hook_is_outside(below, :under(id), top) }
  if tree is :arm(id, _, left, right) {
    if copies(left, top) > 0 { hook_is_outside(left, :left_end(id), top) }
    if copies(right, top) > 0 { hook_is_outside(right, :right_end(id), top) }
  }
}

// Each of the two branches is as given wherever the tree has it, and neither has the other's top.
pub spec fn can_take_swap(tree: Branch, first: Id, a: Branch, second: Id, b: Branch) -> Bool {
  has_no_repeats(tree)
    and a.id() == first
    and b.id() == second
    and copies(a, second) == 0
    and copies(b, first) == 0
    and (copies(tree, first) == 0 or branch_at(tree, first) == a)
    and (copies(tree, second) == 0 or branch_at(tree, second) == b)
}

// What a count comes to once `b` has come for `a`, if that was there, and `a` for `b`.
spec fn traded(count: Int, has_a: Bool, of_a: Int, has_b: Bool, of_b: Int) -> Int {
  if has_a == has_b { count } else if has_a { count - of_a + of_b } else { count - of_b + of_a }
}

pub proof fn a_swap_keeps_the_counts(tree: Branch, first: Id, a: Branch, second: Id, b: Branch) {
  require can_take_swap(tree, first, a, second, b)

  spec after = with_swap(tree, a, b)
  spec has_a = copies(tree, first) > 0
  spec has_b = copies(tree, second) > 0
  claim every id: Int {
    copies(after, id) == traded(copies(tree, id), has_a, copies(a, id), has_b, copies(b, id))
  }

  claim piece_count(after)
    == traded(piece_count(tree), has_a, piece_count(a), has_b, piece_count(b))
  claim every tower: Tower {
    tower_count(after, tower) == traded(
      tower_count(tree, tower),
      has_a,
      tower_count(a, tower),
      has_b,
      tower_count(b, tower),
    )
  }

  claim every id: Id {
    every kind: Kind {
      weight_count(after, id, kind) == traded(
        weight_count(tree, id, kind),
        has_a,
        weight_count(a, id, kind),
        has_b,
        weight_count(b, id, kind),
      )
    }
  }

  if tree.id() != first and tree.id() != second {
    if tree is :tower(_, _, below) { a_swap_keeps_the_counts(below, first, a, second, b) }
    if tree is :arm(_, _, left, right) {
      a_swap_keeps_the_counts(left, first, a, second, b)
      a_swap_keeps_the_counts(right, first, a, second, b)
    }
  }
}

pub proof fn a_swap_keeps_the_pivots(tree: Branch, first: Id, a: Branch, second: Id, b: Branch) {
  require can_take_swap(tree, first, a, second, b)

  spec after = with_swap(tree, a, b)
  claim every arm: Int {
    every pivot: Pivot {
      (in_a, in_b) = (has_pivot(a, arm, pivot), has_pivot(b, arm, pivot))
      if (in_b and copies(tree, first) > 0) or (in_a and copies(tree, second) > 0) {
        has_pivot(after, arm, pivot)
      } else {
        in_a or in_b or has_pivot(after, arm, pivot) == has_pivot(tree, arm, pivot)
      }
    }
  }

  if tree.id() != first and tree.id() != second {
    if tree is :tower(_, _, below) { a_swap_keeps_the_pivots(below, first, a, second, b) }
    if tree is :arm(_, _, left, right) {
      a_swap_keeps_the_pivots(left, first, a, second, b)
      a_swap_keeps_the_pivots(right, first, a, second, b)
    }
  }
}

pub proof fn a_swap_keeps_the_hooks(
  tree: Branch,
  here: Hook,
  first: Id,
  a: Branch,
  second: Id,
  b: Branch,
) {
  require can_take_swap(tree, first, a, second, b)

  spec after = with_swap(tree, a, b)
  claim if copies(tree, first) > 0 { carries(after, here, hook_at(tree, here, first), b) }
  claim if copies(tree, second) > 0 { carries(after, here, hook_at(tree, here, second), a) }
  claim every piece: Piece {
    if hangs(tree, here, piece) {
      hangs(a, piece.hook, piece)
        or hangs(b, piece.hook, piece)
        or (hangs(after, here, piece) and piece.id != first and piece.id != second)
    }
  }

  if tree.id() != first and tree.id() != second {
    if tree is :tower(id, _, below) {
      a_swap_keeps_the_hooks(below, :under(id), first, a, second, b)
    }

    if tree is :arm(id, _, left, right) {
      a_swap_keeps_the_hooks(left, :left_end(id), first, a, second, b)
      a_swap_keeps_the_hooks(right, :right_end(id), first, a, second, b)
    }
  }
}

// When a branch goes to another hook, only its top piece changes hooks.
pub proof fn a_branch_hangs_whole(branch: Branch, top: Id, to: Hook) {
  require has_no_repeats(branch) and branch.id() == top
  claim every piece: Piece {
    if hangs(branch, piece.hook, piece) {
      hangs(branch, to, Piece { ..piece, hook: if piece.id == top { to } else { piece.hook } })
    }
  }
}

pub proof fn a_swap_undoes_itself(tree: Branch, first: Id, a: Branch, second: Id, b: Branch) {
  require can_take_swap(tree, first, a, second, b)

  spec after = with_swap(tree, a, b)
  claim with_swap(after, a, b) == tree
  claim branch_at(after, second) == if copies(tree, first) > 0 { b } else { :bare }
  claim branch_at(after, first) == if copies(tree, second) > 0 { a } else { :bare }

  if tree.id() != first and tree.id() != second {
    if tree is :tower(_, _, below) { a_swap_undoes_itself(below, first, a, second, b) }
    if tree is :arm(_, _, left, right) {
      a_swap_undoes_itself(left, first, a, second, b)
      a_swap_undoes_itself(right, first, a, second, b)
    }
  }
}

pub proof fn a_hook_is_on_a_listed_piece(tree: Branch, here: Hook, hook: Hook) {
  claim has_hook(tree, hook) == listed(tree, here).any(piece => is_hook_of(hook, piece))
}

pub proof fn a_hook_goes_with_its_piece(tree: Branch, top: Id, hook: Hook) {
  require has_no_repeats(tree)

  spec branch = branch_at(tree, top)
  claim every id: Int { copies(branch, id) <= copies(tree, id) }
  claim if has_hook(tree, hook) and hook.owner() is some(owner) {
    has_hook(branch, hook) == (copies(branch, owner) > 0)
  }
}

pub proof fn an_absent_piece_is_no_exception(tree: Branch, here: Hook, hook: Hook, absent: Id) {
  require copies(tree, absent) == 0
  claim is_in_use(tree, here, hook, absent) == is_in_use(tree, here, hook, none)
}

pub proof fn only_lopsided_arms_tilt(tree: Branch) {
  require is_balanced(tree)
  claim every id: Int {
    arm = branch_at(tree, id)
    tilts(arm) == is_lopsided(arm) and is_marked(arm) == is_lopsided(arm)
  }
}

pub proof fn each_piece_uses_one_id(root: Branch) {
  require has_no_repeats(root)
  claim piece_count(root) + unused_count(root, 0) == max_pieces

  ids_add_up(root, 0)
}

proof fn ids_add_up(root: Branch, from: Int) {
  require has_no_repeats(root) and 0 <= from <= max_pieces
  decreases max_pieces - from
  claim count_from(root, from) + unused_count(root, from) == max_pieces - from

  if from < max_pieces {
    count_from_steps(root, from)
    ids_add_up(root, from + 1)
  }
}

proof fn count_from_steps(tree: Branch, from: Int) {
  claim count_from(tree, from) == copies(tree, from) + count_from(tree, from + 1)
}

// How many pieces have an id from `from` on.
spec fn count_from(tree: Branch, from: Int) -> Int {
  claim if from <= 0 { result == piece_count(tree) }
  claim if from >= max_pieces { result == 0 }

  match tree {
    :bare => 0
    :sandbag(id, _) => Int(id >= from)
    :tower(id, _, below) => Int(id >= from) + count_from(below, from)
    :arm(id, _, left, right) => Int(id >= from) + count_from(left, from) + count_from(right, from)
  }
}

pub proof fn no_id_is_out_of_range(tree: Branch) {
  claim every id: Int { 0 <= id < max_pieces or copies(tree, id) == 0 }
}

pub proof fn no_piece_is_over_ten_stone(tree: Branch, id: Id) {
  claim total_weight(branch_at(tree, id)) <= total_weight(tree) <= 10 * piece_count(tree)
}

pub proof fn hook_is_above(tree: Branch, here: Hook, piece: Piece) {
  require every id in 0..max_pieces { copies(tree, id) <= 1 }
  require not has_hook(tree, here)
  claim if hangs(tree, here, piece) { not has_hook(branch_at(tree, piece.id), piece.hook) }

  if tree is :tower(id, _, below) { hook_is_above(below, :under(id), piece) }

  if tree is :arm(id, _, left, right) {
    hook_is_above(left, :left_end(id), piece)
    hook_is_above(right, :right_end(id), piece)
  }
}
