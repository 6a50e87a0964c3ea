// Finding an id for a new piece. The ids run out just when the mobile is full.
import ./branch { Branch, Id, max_pieces }
import ./specs { copies, has_no_repeats, piece_count }

// Returns the first id from `from` on that no piece has.
pub fn unused_id(root: Branch, from: Size = 0) -> Id? {
  claim (result is none) == (unused_count(root, from) == 0)
  claim if result is some(id) { id >= from and copies(root, id) == 0 }
  claim if result is some(id) { unused_count(root, id + 1) == unused_count(root, from) - 1 }
  claim if result is none {
    every id in from..max_pieces { copies(root, id) > 0 }
  }

  for id in from..max_pieces {
    if not root.has(id) { return id }
  }

  none
}

// How many ids from `from` on no piece has.
pub spec fn unused_count(root: Branch, from: Int) -> Int {
  decreases max_pieces - from
  claim result >= 0

  if from >= max_pieces { 0 } else { Int(copies(root, from) == 0) + unused_count(root, from + 1) }
}

pub proof fn each_piece_uses_one_id(root: Branch) {
  require has_no_repeats(root)
  claim piece_count(root) + unused_count(root, 0) == max_pieces

  ids_add_up(root, 0)
}

proof fn ids_add_up(root: Branch, from: Int) {
  require has_no_repeats(root) and 0 <= from <= max_pieces
  decreases max_pieces - from
  claim count_from(root, from) + unused_count(root, from) == max_pieces - from

  if from < max_pieces {
    count_from_steps(root, from)
    ids_add_up(root, from + 1)
  }
}

proof fn count_from_steps(tree: Branch, from: Int) {
  claim count_from(tree, from) == copies(tree, from) + count_from(tree, from + 1)
}

// How many pieces have an id from `from` on.
spec fn count_from(tree: Branch, from: Int) -> Int {
  claim if from <= 0 { result == piece_count(tree) }
  claim if from >= max_pieces { result == 0 }

  match tree {
    :bare => 0
    :sandbag(id, _) => Int(id >= from)
    :tower(id, _, below) => Int(id >= from) + count_from(below, from)
    :arm(id, _, left, right) => Int(id >= from) + count_from(left, from) + count_from(right, from)
  }
}
