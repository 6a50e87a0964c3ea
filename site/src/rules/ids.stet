// Finding an id for a new piece. The ids run out just when the mobile is full.
import ./branch { Branch, Id, max_pieces }
import ./specs { copies, unused_count }

// Returns the first id from `from` on that no piece has.
pub fn unused_id(root: Branch, from: Size = 0) -> Id? {
  claim (result is none) == (unused_count(root, from) == 0)
  claim if result is some(id) { id >= from and copies(root, id) == 0 }
  claim if result is some(id) { unused_count(root, id + 1) == unused_count(root, from) - 1 }
  claim if result is none {
    every id in from..max_pieces { copies(root, id) > 0 }
  }

  for id in from..max_pieces {
    if not root.has(id) { return id }
  }

  none
}
