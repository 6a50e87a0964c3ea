// Where a new sandbag goes.
import ./branch { Hook, Id, Piece }
import ./lemmas { a_hook_is_on_a_listed_piece }
import ./mobile { Mobile }
import ./specs { hangs, has_hook }

// It goes by the chosen piece. If there's none, it takes a bare hook, and an arm's before a
// tower's. Failing that, it goes by the first of the sandbags that have the fewest pieces above.
pub fn hook_for_sandbag(mobile: Mobile, chosen: Id?) -> Hook {
  claim result == :balloon or has_hook(mobile.root, result) by {
    a_hook_is_on_a_listed_piece(mobile.root, :balloon, result)
  }

  pieces = mobile.pieces()
  if pieces.first_where(piece => piece.id == chosen) is some(piece) {
    return hook_by(mobile, piece)
  }

  hooks = pieces.flat_map(piece => piece.hooks())
  bare = hooks.filter(hook => pieces.all(piece => piece.hook != hook))
  if (bare.first_where(hook => hook is not :under(_)) else bare.first()) is some(hook) {
    return hook
  }

  sandbags = pieces.filter(piece => piece.kind is :sandbag(_))
  highest = sandbags.min_by(sandbag => pieces_above(mobile, sandbag.id)) else return :balloon
  hook_by(mobile, highest)
}

fn pieces_above(mobile: Mobile, id: Id) -> Int {
  mobile.pieces().count(piece => piece.id != id and mobile.root.find(piece.id).has(id))
}

fn hook_by(mobile: Mobile, piece: Piece) -> Hook {
  proved require hangs(mobile.root, :balloon, piece)
  claim result == :balloon or has_hook(mobile.root, result)

  match mobile.root.find(piece.id) {
    :arm(id, _, left, right) => if left.load() < right.load() {
      :left_end(id)
    } else {
      :right_end(id)
    }
    :tower(id, _, _) => :under(id)
    else => piece.hook
  }
}
