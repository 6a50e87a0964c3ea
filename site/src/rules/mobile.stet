// The whole mobile: first what can be asked of it, and then every change that can be made to it.
import ./branch { Branch, Hook, Id, Piece, SandWeight, max_pieces }
import ./flight { trim }
import ./ids { unused_id }
import ./lemmas {
  a_branch_hangs_whole, a_hook_goes_with_its_piece, a_hook_is_on_a_listed_piece,
  a_pivot_is_not_listed, a_swap_keeps_the_counts, a_swap_keeps_the_hooks, a_swap_keeps_the_pivots,
  an_absent_piece_is_no_exception, closing_last_is_the_same, each_piece_uses_one_id,
  hook_is_outside, is_on_its_arm, only_lopsided_arms_tilt,
}
import ./lever { Pivot, middle }
import ./specs {
  Move, after_move, after_swap, are_apart, bare_ends, branch_at, carries, copies, hangs, has_hook,
  has_no_repeats, has_pivot, hook_at, is_balanced, is_halved, is_hook_of, is_in_use, is_lopsided,
  is_tied, keeps_pivots, keeps_towers, keeps_weights, listed, no_pivot_slid, piece_count,
  shares_a_new_arm, total_weight, with_branch,
}
import ./tying { closed, hook_of, offers, replaced, swapped, tied }

pub type Refusal =
  | no_such_piece
  | no_such_hook
  | from_itself
  | not_apart
  | full
  | not_a_sandbag
  | too_light
  | not_an_arm
  | not_a_spare_arm

// How a moved branch ends up. `beside` names the piece that it shares a new arm with.
pub type Landing = where_it_was | on_the_other_end | alone | beside(Id)

// What a move did. `lost_arm` is the arm that the branch left, if that went. A new arm may have
// its id, so this can't be told from the mobile afterward.
pub data Moved { landing: Landing, lost_arm: Id? = none }

pub type Mobile { pub readonly root: Branch }
  // No piece hangs in two places.
  claim every id in 0..max_pieces { copies(@root, id) <= 1 }

// This is none if the tree has a piece twice.
pub fn Mobile.of(root: Branch) -> Mobile? {
  claim (result is not none) == has_no_repeats(root)
  claim if result is some(mobile) { mobile.root == root }

  pieces = root.pieces(:balloon)
  for id in 0..max_pieces {
    invariant every earlier in 0..id { copies(root, earlier) <= 1 }

    prove pieces.count(piece => piece.id == id) == copies(root, id)
    if pieces.count(piece => piece.id == id) > 1 { return none }
  }

  Mobile { root }
}

pub fn Mobile.pieces(self) -> List<Piece> {
  claim result == listed(@root, :balloon)

  @root.pieces(:balloon)
}

// The hooks that a piece can be moved to, which are all but those in its own branch.
pub fn Mobile.hooks_for(self, id: Id) -> List<Hook> {
  claim every hook: Hook {
    result.has(hook)
      == (hook == :balloon or (has_hook(@root, hook) and not has_hook(branch_at(@root, id), hook)))
  } by {
    a_hook_is_on_a_listed_piece(@root, :balloon, hook)
    a_hook_goes_with_its_piece(@root, id, hook)
  }

  branch = @root.find(id)
  pieces = @pieces()
  var hooks: List<Hook> = [:balloon]
  for at, piece in pieces {
    invariant every hook: Hook {
      hooks.has(hook)
        == if hook.owner() is some(owner) {
          copies(branch, owner) == 0 and pieces[..at].any(earlier => is_hook_of(hook, earlier))
        } else {
          true
        }
    }

    if not branch.has(piece.id) { hooks += piece.hooks() }
  }

  hooks
}

// The pieces that this one can swap with, in their listed order.
pub fn Mobile.swaps_for(self, id: Id) -> List<Piece> {
  claim result == listed(@root, :balloon).filter(piece => are_apart(@root, id, piece.id))

  @pieces().filter(piece => @can_swap(id, piece.id))
}

fn Mobile.can_swap(self, first: Id, second: Id) -> Bool {
  claim result == are_apart(@root, first, second)

  @root.has(first)
    and @root.has(second)
    and not @root.find(first).has(second)
    and not @root.find(second).has(first)
}

// What `move` would do, or why it would be refused.
pub fn Mobile.foresee_move(self, top: Id, hook: Hook) -> Moved {
  var trial = copy self
  trial.move(top, hook)
}

// Hangs a piece, and all that's below it, from another hook. If it leaves an arm, that arm goes.
pub fn Mobile.move(edit self, top: Id, hook: Hook) -> ignorable Moved {
  claim never panics except ["deep recursion"]
  spec before = old @root
  spec moved = branch_at(before, top)
  spec is_allowed = moved is not :bare
    and (hook == :balloon or has_hook(before, hook))
    and not has_hook(moved, hook)
  spec left_arm = hook_at(before, :balloon, top).arm()
  spec adds_a_piece = left_arm is none and is_in_use(before, :balloon, hook, top)
  claim succeeds == (is_allowed and piece_count(before) + Int(adds_a_piece) <= 48)
  claim if fails { @root == before }

  // A branch that isn't on an arm's end leaves no gap to close.
  claim if succeeds and left_arm is none {
    is_tied(before, @root, hook, moved)
      and keeps_pivots(before, @root)
      and piece_count(@root) == piece_count(before) + Int(adds_a_piece)
  }

  claim if succeeds and left_arm is some(arm) {
    if hook.arm() != arm {
      @root == after_move(before, :balloon, Move { top, moved, hook, new_arm: arm })
    } else if hook == hook_at(before, :balloon, top) {
      @root == before
    } else {
      branch_at(before, arm) is :arm(_, pivot, left, right)
        and @root == with_branch(before, arm, :arm(arm, pivot, right, left))
    }
  }

  // Nothing is lost on the way, and no end is left bare.
  claim keeps_weights(before, @root) and keeps_towers(before, @root)
  claim total_weight(@root) == total_weight(before)
  claim bare_ends(@root) <= bare_ends(before)

  branch = @root.find(top)
  if branch is :bare { fail Refusal.no_such_piece }
  if hook != :balloon and not offers(@root, hook) { fail Refusal.no_such_hook }
  if offers(branch, hook) { fail Refusal.from_itself }
  from = hook_of(@root, :balloon, top)
  proof each_piece_uses_one_id(@root)
  if from.arm() is some(arm) {
    return if hook == from {
      Moved { landing: :where_it_was }
    } else {
      @move_off_arm(arm, top, hook)
    }
  }

  rest = replaced(@root, top, :bare)
  proof an_absent_piece_is_no_exception(rest, :balloon, hook, top)
  spare = unused_id(@root)
  @root = tied(rest, :balloon, hook, branch, spare) else fail Refusal.full
  prove if is_in_use(before, :balloon, hook, top) and spare is some(arm) {
    shares_a_new_arm(before, @root, hook, moved, arm)
  }

  Moved { landing: if hook == from { :where_it_was } else { landing_in(@root, spare) } }
}

fn Mobile.move_off_arm(edit self, arm: Id, top: Id, hook: Hook) -> Moved {
  proved require copies(@root, top) > 0 and hook_at(@root, :balloon, top).arm() == arm
  proved require hook == :balloon or has_hook(@root, hook)
  proved require not has_hook(branch_at(@root, top), hook)
  claim never panics except ["deep recursion"]
  spec before = old @root
  spec move = Move { top, moved: branch_at(before, top), hook, new_arm: arm }
  claim if hook.arm() != arm {
    @root == after_move(before, :balloon, move)
  } else {
    branch_at(before, arm) is :arm(_, pivot, left, right)
      and @root == with_branch(before, arm, :arm(arm, pivot, right, left))
  }

  claim keeps_weights(before, @root) and keeps_towers(before, @root)
  claim total_weight(@root) == total_weight(before)
  claim bare_ends(@root) <= bare_ends(before)

  proof is_on_its_arm(@root, :balloon, top, arm)
  :arm(_, pivot, left, right) = @root.find(arm) else panic("the piece hangs from this arm")
  if hook.arm() == arm {
    @root = replaced(@root, arm, :arm(arm, pivot, right, left))
    return Moved { landing: :on_the_other_end }
  }

  // The arm goes first, so that even a full mobile has an id for a new one.
  (branch, other) = if left.id() == top { (left, right) } else { (right, left) }
  prove branch == branch_at(before, top)
  gap = hook_of(@root, :balloon, arm)

  // On its own arm's hook, a branch may get a new arm that's just like the old one.
  is_rebuilt = hook == gap and pivot == middle and right.id() == top and left is not :bare
  proof hook_is_outside(before, :balloon, arm)
  proof closing_last_is_the_same(before, :balloon, move, other, gap)
  rest = replaced(@root, arm, other)
  hung = tied(rest, :balloon, hook, branch, arm) else panic("it has a spare id")
  @root = closed(hung, gap)
  if is_rebuilt { return Moved { landing: :where_it_was } }
  Moved { landing: landing_in(@root, arm), lost_arm: arm }
}

// `spare` is the id that was kept for a new arm, which has the moved branch on its right end.
fn landing_in(tree: Branch, spare: Id?) -> Landing {
  arm = spare else return :alone
  if tree.find(arm) is :arm(_, _, left, _) and left.id() is some(other) {
    :beside(other)
  } else {
    :alone
  }
}

// Two pieces exchange hooks, each with all that's below it.
pub fn Mobile.swap(edit self, first: Id, second: Id) {
  claim never panics except ["deep recursion"]
  spec before = old @root
  claim succeeds == are_apart(before, first, second)
  claim @root == if fails { before } else { after_swap(before, first, second) }
  claim keeps_weights(before, @root) and keeps_towers(before, @root)
  claim keeps_pivots(before, @root) and piece_count(@root) == piece_count(before)

  // Those two change hooks, and no other piece does.
  claim every piece: Piece {
    if succeeds and hangs(before, :balloon, piece) {
      hook = if piece.id == first {
        hook_at(before, :balloon, second)
      } else if piece.id == second {
        hook_at(before, :balloon, first)
      } else {
        piece.hook
      }

      hangs(@root, :balloon, Piece { ..piece, hook })
    }
  }

  if not @root.has(first) or not @root.has(second) { fail Refusal.no_such_piece }
  if not @can_swap(first, second) { fail Refusal.not_apart }
  (a, b) = (@root.find(first), @root.find(second))
  proof a_swap_keeps_the_counts(before, first, a, second, b)
  proof a_swap_keeps_the_pivots(before, first, a, second, b)
  proof a_swap_keeps_the_hooks(before, :balloon, first, a, second, b)
  proof a_branch_hangs_whole(a, first, hook_at(before, :balloon, second))
  proof a_branch_hangs_whole(b, second, hook_at(before, :balloon, first))
  @root = swapped(@root, a, b)
}

// Cuts a sandbag loose.
pub fn Mobile.cut(edit self, id: Id) {
  claim never panics except ["deep recursion"]
  spec before = old @root
  claim succeeds == (branch_at(before, id) is :sandbag(_, _))
  claim if fails { @root == before } else { copies(@root, id) == 0 }
  claim if succeeds { piece_count(@root) == piece_count(before) - 1 }
  claim if branch_at(before, id) is :sandbag(_, weight) {
    total_weight(@root) == total_weight(before) - weight
  }

  claim keeps_pivots(before, @root) and keeps_towers(before, @root)

  // Nothing else falls.
  claim every piece: Piece {
    if hangs(before, :balloon, piece) and piece.id != id { hangs(@root, :balloon, piece) }
  }

  if @root.find(id) is not :sandbag(_, _) { fail Refusal.not_a_sandbag }
  @root = replaced(@root, id, :bare)
}

// Ties on a new sandbag, and returns its id.
pub fn Mobile.add_sandbag(edit self, weight: SandWeight, hook: Hook) -> Id {
  claim never panics except ["deep recursion"]
  spec before = old @root
  spec new_count = piece_count(before) + 1 + Int(is_in_use(before, :balloon, hook, none))
  claim succeeds == ((hook == :balloon or has_hook(before, hook)) and new_count <= 48)
  claim if succeeds {
    piece_count(@root) == new_count and copies(before, result) == 0
  }

  claim if succeeds { is_tied(before, @root, hook, :sandbag(result, weight)) }
  claim if fails { @root == before } else { total_weight(@root) == total_weight(before) + weight }
  claim every id: Int { copies(@root, id) >= copies(before, id) }
  claim keeps_pivots(before, @root) and keeps_towers(before, @root)

  if hook != :balloon and not offers(@root, hook) { fail Refusal.no_such_hook }
  proof each_piece_uses_one_id(@root)
  id = unused_id(@root) else fail Refusal.full
  spare = unused_id(@root, from: id + 1)
  @root = tied(copy @root, :balloon, hook, :sandbag(id, weight), spare) else fail Refusal.full

  proof an_absent_piece_is_no_exception(before, :balloon, hook, id)
  id
}

// Pours a sandbag into two, on a new arm that takes its hook, and returns the right half's id. The
// left half keeps the old id, and any odd stone.
pub fn Mobile.halve(edit self, id: Id) -> Id {
  claim never panics except ["deep recursion"]
  spec before = old @root
  claim succeeds
    == (branch_at(before, id) is :sandbag(_, whole) and whole > 1 and piece_count(before) + 2 <= 48)
  claim if fails { @root == before } else { piece_count(@root) == piece_count(before) + 2 }
  claim if succeeds {
    any arm: Id { is_halved(before, @root, id, arm, result) }
  }

  // No sand is spilled, and nothing else is disturbed.
  claim total_weight(@root) == total_weight(before)
  claim keeps_pivots(before, @root) and keeps_towers(before, @root)
  claim every piece: Piece {
    if hangs(before, :balloon, piece) and piece.id != id { hangs(@root, :balloon, piece) }
  }

  :sandbag(_, weight) = @root.find(id) else fail Refusal.not_a_sandbag
  if weight == 1 { fail Refusal.too_light }
  proof each_piece_uses_one_id(@root)
  right = unused_id(@root) else fail Refusal.full
  arm = unused_id(@root, from: right + 1) else fail Refusal.full
  half = weight / 2
  @root = replaced(@root, id, :arm(arm, middle, :sandbag(id, weight - half), :sandbag(right, half)))
  right
}

// Takes away an arm that has a bare end. What hung from its other end takes its place.
pub fn Mobile.remove_arm(edit self, id: Id) {
  claim never panics except ["deep recursion"]
  spec before = old @root
  claim succeeds
    == (branch_at(before, id) is :arm(_, _, left, right) and (left is :bare or right is :bare))
  claim if fails { @root == before } else { copies(@root, id) == 0 }
  claim total_weight(@root) == total_weight(before) and keeps_towers(before, @root)
  claim every other: Int { other == id or copies(@root, other) == copies(before, other) }
  claim every other: Int {
    every pivot: Pivot {
      other == id or has_pivot(@root, other, pivot) == has_pivot(before, other, pivot)
    }
  }

  // What hung from it takes its hook, and no other piece changes hooks.
  claim every piece: Piece {
    if hangs(before, :balloon, piece) and piece.id != id and piece.hook.owner() != id {
      hangs(@root, :balloon, piece)
    }
  }

  claim if succeeds and branch_at(before, id) is :arm(_, _, left, right) {
    every hook: Hook {
      if hangs(before, :balloon, Piece { id, kind: :arm, hook }) {
        carries(@root, :balloon, hook, left) and carries(@root, :balloon, hook, right)
      }
    }
  }

  match @root.find(id) {
    :arm(_, _, :bare, rest) | :arm(_, _, rest, :bare) => @root = replaced(@root, id, rest)
    else => fail Refusal.not_a_spare_arm
  }
}

// Slides one arm's pivot. One that's there already keeps its numbers, so there's nothing to undo.
pub fn Mobile.slide(edit self, id: Id, to: Pivot) {
  claim never panics except ["deep recursion"]
  spec before = old @root
  claim succeeds == (branch_at(before, id) is :arm(_, _, _, _))
  claim if branch_at(before, id) is :arm(_, from, left, right)
      and from.left * to.right != from.right * to.left {
    @root == with_branch(before, id, :arm(id, to, left, right))
  } else {
    @root == before
  }

  claim listed(@root, :balloon) == listed(before, :balloon)
  claim keeps_weights(before, @root) and keeps_towers(before, @root)

  :arm(_, from, left, right) = @root.find(id) else fail Refusal.not_an_arm
  if from.left * to.right == from.right * to.left { return }
  proof a_pivot_is_not_listed(before, :balloon, id, to, left, right)
  @root = replaced(@root, id, :arm(id, to, left, right))
}

// Slides every pivot to where it levels its arm, or as near to that as the beads allow.
pub fn Mobile.balance(edit self) {
  claim is_balanced(@root)
  claim listed(@root, :balloon) == listed(old @root, :balloon)
  claim keeps_towers(old @root, @root)

  // If there's nothing to see, there's nothing to undo.
  claim if no_pivot_slid(old @root, @root) { @root == old @root }

  // An arm is marked if no pivot could level it, and is level otherwise.
  claim every id: Id {
    if @root.find(id).lever() is some(lever) {
      lever.is_marked() == is_lopsided(branch_at(@root, id))
        and lever.is_level() != lever.is_marked()
    }
  }

  // The headline counts those same arms.
  claim if trim(self) returns counts {
    lopsided = listed(@root, :balloon).count(piece => is_lopsided(branch_at(@root, piece.id)))
    counts.marked == lopsided and counts.tilted == lopsided
  }

  @root = @root.balanced()
  proof only_lopsided_arms_tilt(@root)
}
