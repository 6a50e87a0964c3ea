// The words that the claims are written in. None of this runs, and it's kept apart from the code
// that it judges, so that one slip can't change both.
import ./branch { Branch, Hook, Id, Kind, Piece, SandWeight, Tower, max_pieces }
import ./flight { Trim }
import ./lever { Pivot, middle }

// Every piece of a branch that hangs from `hook`, each with its own hook.
pub spec fn listed(branch: Branch, hook: Hook) -> [Piece] {
  match branch {
    :bare => []
    :sandbag(id, weight) => [Piece { id, kind: :sandbag(weight), hook }]
    :tower(id, tower, below) =>
      [Piece { id, kind: :tower(tower), hook }] + listed(below, :under(id))
    :arm(id, _, left, right) =>
      [Piece { id, kind: :arm, hook }] + listed(left, :left_end(id)) + listed(right, :right_end(id))
  }
}

// The sum of the weights of a branch's pieces.
pub spec fn total_weight(branch: Branch) -> Int {
  claim result >= 0
  claim every hook: Hook {
    result == listed(branch, hook).sum(piece => piece.kind.weight())
  }

  match branch {
    :bare => 0
    :sandbag(_, weight) => weight
    :tower(_, tower, below) => tower.weight + total_weight(below)
    :arm(_, _, left, right) => total_weight(left) + total_weight(right)
  }
}

// The number of places in a branch where a piece hangs.
pub spec fn copies(branch: Branch, wanted: Int) -> Int {
  claim result >= 0
  claim every hook: Hook {
    result == listed(branch, hook).count(piece => piece.id == wanted)
  }

  match branch {
    :bare => 0
    :sandbag(id, _) => Int(id == wanted)
    :tower(id, _, below) => Int(id == wanted) + copies(below, wanted)
    :arm(id, _, left, right) => Int(id == wanted) + copies(left, wanted) + copies(right, wanted)
  }
}

// Every arm is level, or else its pivot is at the bead by the end that still sinks.
pub spec fn is_balanced(branch: Branch) -> Bool {
  match branch {
    :bare | :sandbag(_, _) => true
    :tower(_, _, below) => is_balanced(below)
    :arm(_, pivot, left, right) => {
      torque = total_weight(right) * pivot.right - total_weight(left) * pivot.left
      is_best = torque == 0
        or (torque > 0 and pivot.left == 5 * pivot.right)
        or (torque < 0 and pivot.right == 5 * pivot.left)
      is_best and is_balanced(left) and is_balanced(right)
    }
  }
}

// Whether a branch that hangs from `here` has this piece, on the hook that the piece names.
pub spec fn hangs(branch: Branch, here: Hook, piece: Piece) -> Bool {
  claim result == listed(branch, here).has(piece)
  claim if result { copies(branch, piece.id) > 0 }
  claim if result { piece.hook == here or has_hook(branch, piece.hook) }

  match branch {
    :bare => false
    :sandbag(id, weight) => piece == Piece { id, kind: :sandbag(weight), hook: here }
    :tower(id, tower, below) =>
      piece == Piece { id, kind: :tower(tower), hook: here } or hangs(below, :under(id), piece)
    :arm(id, _, left, right) => piece == Piece { id, kind: :arm, hook: here }
      or hangs(left, :left_end(id), piece)
      or hangs(right, :right_end(id), piece)
  }
}

// Whether the hook is on one of this branch's pieces.
pub spec fn has_hook(branch: Branch, hook: Hook) -> Bool {
  claim match hook {
    :balloon => not result
    :under(id) | :left_end(id) | :right_end(id) => not result or copies(branch, id) > 0
  }

  match branch {
    :bare | :sandbag(_, _) => false
    :tower(id, _, below) => hook == :under(id) or has_hook(below, hook)
    :arm(id, _, left, right) => hook == :left_end(id)
      or hook == :right_end(id)
      or has_hook(left, hook)
      or has_hook(right, hook)
  }
}

// A piece and all that hangs below it.
pub spec fn branch_at(tree: Branch, top: Int) -> Branch {
  claim if copies(tree, top) == 0 { result is :bare } else { result.id() == top }
  claim every id: Int { copies(result, id) <= copies(tree, id) }
  claim every hook: Hook { not has_hook(result, hook) or has_hook(tree, hook) }
  claim every arm: Int {
    every pivot: Pivot {
      not has_pivot(result, arm, pivot) or has_pivot(tree, arm, pivot)
    }
  }

  match tree {
    :bare => :bare
    :sandbag(id, _) => if id == top { tree } else { :bare }
    :tower(id, _, below) => if id == top { tree } else { branch_at(below, top) }
    :arm(id, _, left, right) => if id == top {
      tree
    } else if copies(left, top) > 0 {
      branch_at(left, top)
    } else {
      branch_at(right, top)
    }
  }
}

// The hook that a piece is on, in a tree that hangs from `here`.
pub spec fn hook_at(tree: Branch, here: Hook, top: Int) -> Hook {
  match tree {
    :bare | :sandbag(_, _) => here
    :tower(id, _, below) => if id == top { here } else { hook_at(below, :under(id), top) }
    :arm(id, _, left, right) => if id == top {
      here
    } else if copies(left, top) > 0 {
      hook_at(left, :left_end(id), top)
    } else {
      hook_at(right, :right_end(id), top)
    }
  }
}

// The branch `moved`, which has `top` at its top, goes to `hook`. If that's in use, the two
// branches share an arm that has the id `new_arm`.
pub spec data Move { top: Id, moved: Branch, hook: Hook, new_arm: Id }

// What hangs from `here` after a move.
pub spec fn after_move(tree: Branch, here: Hook, move: Move) -> Branch {
  with_arrival(what_stays(tree, move), here, move)
}

// An arm goes if the end that had the moved branch below it is left bare.
pub spec fn what_stays(tree: Branch, move: Move) -> Branch {
  claim if copies(tree, move.top) == 0 and not has_hook(tree, move.hook) { result == tree }

  match tree {
    _ if tree.id() == move.top => :bare
    :bare | :sandbag(_, _) => tree
    :tower(id, tower, below) =>
      :tower(id, tower, with_arrival(what_stays(below, move), :under(id), move))
    :arm(id, pivot, left, right) => {
      new_left = with_arrival(what_stays(left, move), :left_end(id), move)
      new_right = with_arrival(what_stays(right, move), :right_end(id), move)
      if copies(left, move.top) > 0 and new_left is :bare {
        new_right
      } else if copies(right, move.top) > 0 and new_right is :bare {
        new_left
      } else {
        :arm(id, pivot, new_left, new_right)
      }
    }
  }
}

// What hangs from `here`, if `stays` would but for the branch that's arriving.
pub spec fn with_arrival(stays: Branch, here: Hook, move: Move) -> Branch {
  if here != move.hook { return stays }
  if stays is :bare { move.moved } else { :arm(move.new_arm, middle, stays, move.moved) }
}

// The tree with `new` in place of the branch that has `top` at its top.
pub spec fn with_branch(tree: Branch, top: Id, new: Branch) -> Branch {
  claim if copies(tree, top) == 0 { result == tree }

  match tree {
    _ if tree.id() == top => new
    :bare | :sandbag(_, _) => tree
    :tower(id, tower, below) => :tower(id, tower, with_branch(below, top, new))
    :arm(id, pivot, left, right) =>
      :arm(id, pivot, with_branch(left, top, new), with_branch(right, top, new))
  }
}

// The tree without the arm that has `gap` as a bare end, or any arm above that's then left bare.
pub spec fn with_gap_closed(tree: Branch, gap: Hook) -> Branch {
  claim if not has_hook(tree, gap) { result == tree }

  match tree {
    :bare | :sandbag(_, _) => tree
    :tower(id, tower, below) => :tower(id, tower, with_gap_closed(below, gap))
    :arm(id, pivot, left, right) => {
      (new_left, new_right) = (with_gap_closed(left, gap), with_gap_closed(right, gap))
      if gap == :left_end(id) or has_hook(left, gap) {
        if new_left is :bare { right } else { :arm(id, pivot, new_left, right) }
      } else if gap == :right_end(id) or has_hook(right, gap) {
        if new_right is :bare { left } else { :arm(id, pivot, left, new_right) }
      } else {
        tree
      }
    }
  }
}

// The tree with each of these two branches in the other's place.
pub spec fn with_swap(tree: Branch, first: Branch, second: Branch) -> Branch {
  match tree {
    _ if tree.id() == first.id() => second
    _ if tree.id() == second.id() => first
    :bare | :sandbag(_, _) => tree
    :tower(id, tower, below) => :tower(id, tower, with_swap(below, first, second))
    :arm(id, pivot, left, right) =>
      :arm(id, pivot, with_swap(left, first, second), with_swap(right, first, second))
  }
}

pub spec fn after_swap(tree: Branch, first: Id, second: Id) -> Branch {
  with_swap(tree, branch_at(tree, first), branch_at(tree, second))
}

// Both pieces are in the tree, and neither is the other, or below it.
pub spec fn are_apart(tree: Branch, first: Id, second: Id) -> Bool {
  copies(tree, first) > 0
    and copies(tree, second) > 0
    and copies(branch_at(tree, first), second) == 0
    and copies(branch_at(tree, second), first) == 0
}

// How many arm ends have nothing on them.
pub spec fn bare_ends(tree: Branch) -> Int {
  match tree {
    :bare | :sandbag(_, _) => 0
    :tower(_, _, below) => bare_ends(below)
    :arm(_, _, left, right) =>
      Int(left is :bare) + Int(right is :bare) + bare_ends(left) + bare_ends(right)
  }
}

// In how many places this tower or sandbag hangs. It's 0 for an arm.
pub spec fn weight_count(tree: Branch, wanted: Id, kind: Kind) -> Int {
  match tree {
    :bare => 0
    :sandbag(id, weight) => Int(id == wanted and kind == :sandbag(weight))
    :tower(id, tower, below) =>
      Int(id == wanted and kind == :tower(tower)) + weight_count(below, wanted, kind)
    :arm(_, _, left, right) => weight_count(left, wanted, kind) + weight_count(right, wanted, kind)
  }
}

// No tower or sandbag is lost, doubled or changed.
pub spec fn keeps_weights(before: Branch, after: Branch) -> Bool {
  every id: Id {
    every kind: Kind {
      weight_count(after, id, kind) == weight_count(before, id, kind)
    }
  }
}

// The tree has the whole of `branch`, hanging from `hook`.
pub spec fn carries(tree: Branch, here: Hook, hook: Hook, branch: Branch) -> Bool {
  every piece: Piece {
    if hangs(branch, hook, piece) { hangs(tree, here, piece) }
  }
}

// This arm hangs from `hook`, with the whole of `branch` on its right end.
pub spec fn carries_on_arm(tree: Branch, here: Hook, hook: Hook, branch: Branch, arm: Id) -> Bool {
  hangs(tree, here, Piece { id: arm, kind: :arm, hook })
    and carries(tree, here, :right_end(arm), branch)
}

// Where a piece hangs once this new arm has taken `hook`.
pub spec fn making_room(piece: Piece, hook: Hook, arm: Id) -> Piece {
  if piece.hook == hook { Piece { ..piece, hook: :left_end(arm) } } else { piece }
}

// The whole of `branch` has come to `hook`, and the other pieces are where they were. If one of
// them had that hook, a new arm hangs there, with that piece on its left end and `branch` on its
// right.
pub spec fn is_tied(before: Branch, after: Branch, hook: Hook, branch: Branch) -> Bool {
  if is_in_use(before, :balloon, hook, branch.id()) {
    any arm: Id { shares_a_new_arm(before, after, hook, branch, arm) }
  } else {
    carries(after, :balloon, hook, branch) and every piece: Piece {
      if hangs(before, :balloon, piece) and branch.id() != piece.id {
        hangs(after, :balloon, piece)
      }
    }
  }
}

pub spec fn shares_a_new_arm(
  before: Branch,
  after: Branch,
  hook: Hook,
  branch: Branch,
  arm: Id,
) -> Bool {
  copies(before, arm) == 0
    and carries_on_arm(after, :balloon, hook, branch, arm)
    and every piece: Piece {
      if hangs(before, :balloon, piece) and branch.id() != piece.id {
        hangs(after, :balloon, making_room(piece, hook, arm))
      }
    }
}

// A new arm hangs from its middle in the sandbag's place, with a sandbag on each end. They share
// its sand as evenly as whole stones can, and the left is never the lighter.
pub spec fn is_halved(before: Branch, after: Branch, id: Id, arm: Id, right: Id) -> Bool {
  copies(before, arm) == 0
    and copies(before, right) == 0
    and branch_at(before, id) is :sandbag(_, whole)
    and SandWeight.of(whole / 2) is some(east)
    and SandWeight.of((whole + 1) / 2) is some(west)
    and after
      == with_branch(before, id, :arm(arm, middle, :sandbag(id, west), :sandbag(right, east)))
}

// Whether the tree has this arm, with its pivot here.
pub spec fn has_pivot(tree: Branch, arm: Int, pivot: Pivot) -> Bool {
  claim if result { copies(tree, arm) > 0 }

  match tree {
    :bare | :sandbag(_, _) => false
    :tower(_, _, below) => has_pivot(below, arm, pivot)
    :arm(id, own, left, right) =>
      (id == arm and own == pivot) or has_pivot(left, arm, pivot) or has_pivot(right, arm, pivot)
  }
}

// Each arm has its pivot where it was, and a new arm hangs from its middle.
pub spec fn keeps_pivots(before: Branch, after: Branch) -> Bool {
  every arm: Int {
    every pivot: Pivot {
      if copies(before, arm) > 0 {
        has_pivot(after, arm, pivot) == has_pivot(before, arm, pivot)
      } else {
        not has_pivot(after, arm, pivot) or pivot.left == pivot.right
      }
    }
  }
}

// Each arm of a tree has its pivot at the same point as in another tree of the same shape.
pub spec fn no_pivot_slid(before: Branch, after: Branch) -> Bool {
  match before {
    :bare | :sandbag(_, _) => true
    :tower(_, _, below) => after is :tower(_, _, new_below) and no_pivot_slid(below, new_below)
    :arm(_, pivot, left, right) => after is :arm(_, new_pivot, new_left, new_right)
      and pivot.left * new_pivot.right == pivot.right * new_pivot.left
      and no_pivot_slid(left, new_left)
      and no_pivot_slid(right, new_right)
  }
}

// No piece is in the tree twice.
pub spec fn has_no_repeats(tree: Branch) -> Bool {
  every id: Int { copies(tree, id) <= 1 }
}

// This counts the arms too.
pub spec fn piece_count(tree: Branch) -> Int {
  claim every hook: Hook { result == listed(tree, hook).size }

  match tree {
    :bare => 0
    :sandbag(_, _) => 1
    :tower(_, _, below) => 1 + piece_count(below)
    :arm(_, _, left, right) => 1 + piece_count(left) + piece_count(right)
  }
}

// How many ids from `from` on no piece has.
pub spec fn unused_count(root: Branch, from: Int) -> Int {
  decreases max_pieces - from
  claim result >= 0

  if from >= max_pieces { 0 } else { Int(copies(root, from) == 0) + unused_count(root, from + 1) }
}

// Whether a piece other than `except` is on `hook`, in a tree that hangs from `here`.
pub spec fn is_in_use(tree: Branch, here: Hook, hook: Hook, except: Id?) -> Bool {
  claim if result { here == hook or has_hook(tree, hook) }
  claim every piece: Piece {
    if hangs(tree, here, piece) and piece.hook == hook and except != piece.id { result }
  }

  match tree {
    :bare => false
    :sandbag(id, _) => here == hook and except != id
    :tower(id, _, below) =>
      (here == hook and except != id) or is_in_use(below, :under(id), hook, except)
    :arm(id, _, left, right) => (here == hook and except != id)
      or is_in_use(left, :left_end(id), hook, except)
      or is_in_use(right, :right_end(id), hook, except)
  }
}

// Whether the top piece is an arm, and one end of it sinks.
pub spec fn tilts(branch: Branch) -> Bool {
  branch is :arm(_, pivot, left, right)
    and total_weight(left) * pivot.left != total_weight(right) * pivot.right
}

// Whether the top piece is an arm, and one end carries more than five times the other.
pub spec fn is_lopsided(branch: Branch) -> Bool {
  branch is :arm(_, _, left, right)
    and (total_weight(left) > 5 * total_weight(right)
      or total_weight(right) > 5 * total_weight(left))
}

// Whether the top piece is such an arm, with its pivot at the bead by the heavy end.
pub spec fn is_marked(branch: Branch) -> Bool {
  is_lopsided(branch)
    and branch is :arm(_, pivot, left, right)
    and if total_weight(left) > total_weight(right) {
      pivot.right == 5 * pivot.left
    } else {
      pivot.left == 5 * pivot.right
    }
}

// Whether these are the counts for these pieces of the tree.
pub spec fn is_trim_of(counts: Trim, tree: Branch, pieces: [Piece]) -> Bool {
  counts.tilted == pieces.count(piece => tilts(branch_at(tree, piece.id)))
    and counts.marked == pieces.count(piece => is_marked(branch_at(tree, piece.id)))
}

// How many of this tower the tree has.
pub spec fn tower_count(tree: Branch, wanted: Tower) -> Int {
  claim every hook: Hook {
    result == listed(tree, hook).count(piece => piece.kind == :tower(wanted))
  }

  match tree {
    :bare | :sandbag(_, _) => 0
    :tower(_, tower, below) => Int(tower == wanted) + tower_count(below, wanted)
    :arm(_, _, left, right) => tower_count(left, wanted) + tower_count(right, wanted)
  }
}

pub spec fn has_each_tower_once(tree: Branch) -> Bool {
  every tower in Tower.all { tower_count(tree, tower) == 1 }
}

// A saved castle is only taken back if it has each tower once, so every change has to keep them.
pub spec fn keeps_towers(before: Branch, after: Branch) -> Bool {
  every tower: Tower { tower_count(after, tower) == tower_count(before, tower) }
}

// Whether the hook is one of this piece's own.
pub spec fn is_hook_of(hook: Hook, piece: Piece) -> Bool {
  match hook {
    :balloon => false
    :under(id) => id == piece.id and piece.kind is :tower(_)
    :left_end(id) | :right_end(id) => id == piece.id and piece.kind is :arm
  }
}

pub spec fn is_notch(pivot: Pivot, load: Int) -> Bool {
  pivot.left + pivot.right == load
    or (pivot.left == pivot.right and load > 0 and load % 2 == 0)
    or pivot.left == 5 * pivot.right
    or pivot.right == 5 * pivot.left
}

// `first` is left of `second`, and no Nth of the arm's length lies between them.
pub spec fn is_step(first: Pivot, second: Pivot, load: Int) -> Bool {
  first.left * second.right < second.left * first.right
    and every nths: Int { not lies_between(first, second, nths, load) }
}

pub spec fn lies_between(first: Pivot, second: Pivot, nths: Int, load: Int) -> Bool {
  nths * (first.left + first.right) > load * first.left
    and nths * (second.left + second.right) < load * second.left
}
