// The brief's rules about hanging, stated of any mobile at all, whatever was done to make it.
import ./branch { Branch, Hook, Id, Piece, max_pieces }
import ./ids { each_piece_uses_one_id }
import ./lemmas { a_swap_undoes_itself }
import ./lever { Load }
import ./mobile { Mobile }
import ./specs {
  after_swap, are_apart, branch_at, copies, hangs, has_hook, piece_count, total_weight,
}

// A piece's hook is really there, and the piece is on no other.
pub proof fn every_piece_has_exactly_one_parent(mobile: Mobile, piece: Piece, other: Piece) {
  require hangs(mobile.root, :balloon, piece)
  claim piece.hook == :balloon or has_hook(mobile.root, piece.hook)
  claim if hangs(mobile.root, :balloon, other) and other.id == piece.id { other == piece }
}

// A piece's hook is neither its own, nor on anything below it.
pub proof fn no_branch_hangs_from_itself(mobile: Mobile, piece: Piece) {
  require hangs(mobile.root, :balloon, piece)
  claim not has_hook(branch_at(mobile.root, piece.id), piece.hook)

  hook_is_above(mobile.root, :balloon, piece)
}

// Two pieces that have swapped can swap again, and that restores the mobile exactly.
pub proof fn a_second_swap_restores_it(mobile: Mobile, first: Id, second: Id) {
  require are_apart(mobile.root, first, second)

  spec once = after_swap(mobile.root, first, second)
  claim are_apart(once, first, second) and after_swap(once, first, second) == mobile.root

  no_id_is_out_of_range(mobile.root)
  a_swap_undoes_itself(
    mobile.root,
    first,
    branch_at(mobile.root, first),
    second,
    branch_at(mobile.root, second),
  )
}

// No mobile can be loaded so heavily that working out a lever or an altitude would panic.
pub proof fn every_load_is_in_range(mobile: Mobile, id: Id) {
  claim piece_count(mobile.root) <= 48
  claim total_weight(branch_at(mobile.root, id)) <= total_weight(mobile.root) <= 480
  claim Load.of(480) is not none

  each_piece_uses_one_id(mobile.root)
  no_piece_is_over_ten_stone(mobile.root, id)
}

proof fn no_id_is_out_of_range(tree: Branch) {
  claim every id: Int { 0 <= id < max_pieces or copies(tree, id) == 0 }
}

proof fn no_piece_is_over_ten_stone(tree: Branch, id: Id) {
  claim total_weight(branch_at(tree, id)) <= total_weight(tree) <= 10 * piece_count(tree)
}

proof fn hook_is_above(tree: Branch, here: Hook, piece: Piece) {
  require every id in 0..max_pieces { copies(tree, id) <= 1 }
  require not has_hook(tree, here)
  claim if hangs(tree, here, piece) { not has_hook(branch_at(tree, piece.id), piece.hook) }

  if tree is :tower(id, _, below) { hook_is_above(below, :under(id), piece) }

  if tree is :arm(id, _, left, right) {
    hook_is_above(left, :left_end(id), piece)
    hook_is_above(right, :right_end(id), piece)
  }
}
