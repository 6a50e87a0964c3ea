// Taking a branch off a tree, and tying one on. mobile.stet decides when that's allowed.
import ./branch { Branch, Hook, Id, Kind, Piece, Tower }
import ./lever { Pivot, middle }
import ./specs {
  Move, after_move, bare_ends, hook_at, weight_count, with_branch, with_gap_closed, with_swap,
  branch_at, carries, carries_on_arm, copies, hangs, has_hook, has_no_repeats, has_pivot, is_in_use,
  keeps_towers, keeps_weights, making_room, piece_count, total_weight, tower_count,
}

// Whether the hook is on one of this branch's pieces.
pub fn offers(tree: Branch, hook: Hook) -> Bool {
  claim result == has_hook(tree, hook)

  match tree {
    :bare | :sandbag(_, _) => false
    :tower(id, _, below) => hook == :under(id) or offers(below, hook)
    :arm(id, _, left, right) =>
      hook == :left_end(id) or hook == :right_end(id) or offers(left, hook) or offers(right, hook)
  }
}

// Returns the tree with `new` in place of the branch that has `top` at its top.
pub fn replaced(take tree: Branch, top: Id, take new: Branch) -> Branch {
  proved require copies(tree, top) == 1
  claim result == with_branch(tree, top, new)
  claim total_weight(result)
    == total_weight(tree) - total_weight(branch_at(tree, top)) + total_weight(new)
  claim piece_count(result)
    == piece_count(tree) - piece_count(branch_at(tree, top)) + piece_count(new)
  claim every tower: Tower {
    tower_count(result, tower)
      == tower_count(tree, tower)
        - tower_count(branch_at(tree, top), tower)
        + tower_count(new, tower)
  }

  claim every id: Int {
    copies(result, id) == copies(tree, id) - copies(branch_at(tree, top), id) + copies(new, id)
  }

  claim every id: Id {
    every kind: Kind {
      weight_count(result, id, kind)
        == weight_count(tree, id, kind)
          - weight_count(branch_at(tree, top), id, kind)
          + weight_count(new, id, kind)
    }
  }

  claim bare_ends(result)
    == bare_ends(tree)
      - bare_ends(branch_at(tree, top))
      + bare_ends(new)
      + Int(new is :bare and hook_at(tree, :balloon, top).arm() is not none)

  claim every hook: Hook {
    if has_hook(tree, hook) {
      has_hook(result, hook) or has_hook(branch_at(tree, top), hook)
    }
  }

  claim every hook: Hook {
    if has_hook(new, hook) { has_hook(result, hook) }
  }

  claim every here: Hook {
    every piece: Piece {
      if hangs(tree, here, piece) and piece.id != top {
        hangs(result, here, piece) or hangs(branch_at(tree, top), :balloon, piece)
      }
    }
  }

  // The new branch takes the old one's hook.
  claim every here: Hook {
    every piece: Piece {
      if hangs(tree, here, piece) and piece.id == top { carries(result, here, piece.hook, new) }
    }
  }

  // What hangs below its top is there too.
  claim every here: Hook {
    every from: Hook {
      every piece: Piece {
        if hangs(new, from, piece) and piece.hook != from { hangs(result, here, piece) }
      }
    }
  }

  // Taking a branch off frees its hook, and no other.
  claim if new is :bare {
    every here: Hook {
      every hook: Hook {
        has_hook(branch_at(tree, top), hook)
          or is_in_use(result, here, hook, top) == is_in_use(tree, here, hook, top)
      }
    }
  }

  // Only the arms of those two branches come or go, and no pivot slides.
  claim every arm: Int {
    every pivot: Pivot {
      if has_pivot(new, arm, pivot) {
        has_pivot(result, arm, pivot)
      } else if not has_pivot(branch_at(tree, top), arm, pivot) {
        has_pivot(result, arm, pivot) == has_pivot(tree, arm, pivot)
      }
    }
  }

  if tree.id() == top { return new }
  match tree {
    :bare | :sandbag(_, _) => tree
    :tower(id, tower, below) => :tower(id, tower, replaced(below, top, new))
    :arm(id, pivot, left, right) if left.has(top) =>
      :arm(id, pivot, replaced(left, top, new), right)
    :arm(id, pivot, left, right) => :arm(id, pivot, left, replaced(right, top, new))
  }
}

// Returns a tree that hangs from `here`, with `new` tied to `hook`. If something hangs there
// already, the two share a new arm, and the result is none if there's no spare id for that.
pub fn tied(take tree: Branch, here: Hook, hook: Hook, take new: Branch, spare: Id?) -> Branch? {
  proved require here == hook or has_hook(tree, hook)
  proved require has_no_repeats(tree) and not has_hook(tree, here)
  spec needs_arm = is_in_use(old tree, here, hook, none)
  claim (result is none) == (needs_arm and spare is none)
  claim if result is some(after) {
    piece_count(after) == piece_count(tree) + piece_count(new) + Int(needs_arm)
  }

  claim if result is some(after) {
    total_weight(after) == total_weight(tree) + total_weight(new)
  }

  claim if result is some(after) {
    every tower: Tower {
      tower_count(after, tower) == tower_count(tree, tower) + tower_count(new, tower)
    }
  }

  claim if result is some(after) {
    every id: Int {
      0 <= copies(after, id) - copies(tree, id) - copies(new, id) <= Int(spare == id)
    }
  }

  claim if result is some(after) and not needs_arm {
    carries(after, here, hook, new) and carries(after, here, here, tree)
  }

  claim if result is some(after) and needs_arm and spare is some(arm) {
    carries_on_arm(after, here, hook, new, arm)
  }

  claim if result is some(after) and spare is some(arm) {
    every piece: Piece {
      if hangs(tree, here, piece) { hangs(after, here, making_room(piece, hook, arm)) }
    }
  }

  claim if result is some(after) {
    every id: Id {
      every kind: Kind {
        weight_count(after, id, kind) == weight_count(tree, id, kind) + weight_count(new, id, kind)
      }
    }
  }

  claim if result is some(after) and new is not :bare {
    after is not :bare and bare_ends(after) <= bare_ends(tree) + bare_ends(new)
  }

  claim if result is some(after)
      and spare is some(arm)
      and new.id() is some(top)
      and copies(tree, top) == 0 {
    after == after_move(tree, here, Move { top, moved: new, hook, new_arm: arm })
  }

  // No pivot slides, and the spare arm hangs from its middle.
  claim if result is some(after) {
    every arm: Int {
      every pivot: Pivot {
        if has_pivot(tree, arm, pivot) or has_pivot(new, arm, pivot) {
          has_pivot(after, arm, pivot)
        } else {
          not has_pivot(after, arm, pivot) or (spare == arm and pivot.left == pivot.right)
        }
      }
    }
  }

  if here == hook {
    if tree is :bare { return new }
    return Branch.arm(try spare, middle, tree, new)
  }

  match tree {
    :bare | :sandbag(_, _) => tree
    :tower(id, tower, below) =>
      Branch.tower(id, tower, try tied(below, :under(id), hook, new, spare))
    :arm(id, pivot, left, right) if hook == :left_end(id) or offers(left, hook) =>
      Branch.arm(id, pivot, try tied(left, :left_end(id), hook, new, spare), right)
    :arm(id, pivot, left, right) =>
      Branch.arm(id, pivot, left, try tied(right, :right_end(id), hook, new, spare))
  }
}

// The hook that a piece is on, in a tree that hangs from `here`.
pub fn hook_of(tree: Branch, here: Hook, wanted: Id) -> Hook {
  proved require copies(tree, wanted) > 0
  claim result == hook_at(tree, here, wanted)

  if tree.id() == wanted { return here }
  match tree {
    :bare | :sandbag(_, _) => here
    :tower(id, _, below) => hook_of(below, :under(id), wanted)
    :arm(id, _, left, _) if left.has(wanted) => hook_of(left, :left_end(id), wanted)
    :arm(id, _, _, right) => hook_of(right, :right_end(id), wanted)
  }
}

// If `gap` is an arm's bare end, that arm goes, and what hangs from its other end takes its hook.
// That may leave an end of the arm above bare, and so on up.
pub fn closed(take tree: Branch, gap: Hook) -> Branch {
  claim result == with_gap_closed(tree, gap)
  claim total_weight(result) == total_weight(tree)
  claim keeps_weights(tree, result) and keeps_towers(tree, result)
  claim every id: Int { copies(result, id) <= copies(tree, id) }
  claim bare_ends(result) <= bare_ends(tree)

  match tree {
    :tower(id, tower, below) => :tower(id, tower, closed(below, gap))
    :arm(id, pivot, left, right) if gap == :left_end(id) or offers(left, gap) => {
      rest = closed(left, gap)
      if rest is :bare { right } else { :arm(id, pivot, rest, right) }
    }
    :arm(id, pivot, left, right) if gap == :right_end(id) or offers(right, gap) => {
      rest = closed(right, gap)
      if rest is :bare { left } else { :arm(id, pivot, left, rest) }
    }
    else => tree
  }
}

// Returns the tree with each of these two branches of it in the other's place.
pub fn swapped(take tree: Branch, first: Branch, second: Branch) -> Branch {
  claim result == with_swap(tree, first, second)

  if tree.id() == first.id() { return copy second }
  if tree.id() == second.id() { return copy first }
  match tree {
    :bare | :sandbag(_, _) => tree
    :tower(id, tower, below) => :tower(id, tower, swapped(below, first, second))
    :arm(id, pivot, left, right) =>
      :arm(id, pivot, swapped(left, first, second), swapped(right, first, second))
  }
}
