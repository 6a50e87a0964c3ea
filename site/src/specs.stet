// The words that the claims are written in. None of this runs, and it's kept apart from the code
// that it judges, so that one slip can't change both.
import ./branch { Branch, Hook, Piece }

// Every piece of a branch that hangs from `hook`, each with its own hook.
pub spec fn listed(branch: Branch, hook: Hook) -> [Piece] {
  match branch {
    :bare => []
    :sandbag(id, weight) => [Piece { id, kind: :sandbag(weight), hook }]
    :tower(id, tower, below) =>
      [Piece { id, kind: :tower(tower), hook }] + listed(below, :under(id))
    :arm(id, _, left, right) =>
      [Piece { id, kind: :arm, hook }] + listed(left, :left_end(id)) + listed(right, :right_end(id))
  }
}

// The sum of the weights of a branch's pieces.
pub spec fn total_weight(branch: Branch) -> Int {
  claim result >= 0
  claim every hook: Hook {
    result == listed(branch, hook).sum(piece => piece.kind.weight())
  }

  match branch {
    :bare => 0
    :sandbag(_, weight) => weight
    :tower(_, tower, below) => tower.weight + total_weight(below)
    :arm(_, _, left, right) => total_weight(left) + total_weight(right)
  }
}

// The number of places in a branch where a piece hangs.
pub spec fn copies(branch: Branch, wanted: Int) -> Int {
  claim result >= 0
  claim every hook: Hook {
    result == listed(branch, hook).count(piece => piece.id == wanted)
  }

  match branch {
    :bare => 0
    :sandbag(id, _) => Int(id == wanted)
    :tower(id, _, below) => Int(id == wanted) + copies(below, wanted)
    :arm(id, _, left, right) => Int(id == wanted) + copies(left, wanted) + copies(right, wanted)
  }
}

// Every arm is level, or else its pivot is at the bead by the end that still sinks.
pub spec fn is_balanced(branch: Branch) -> Bool {
  match branch {
    :bare | :sandbag(_, _) => true
    :tower(_, _, below) => is_balanced(below)
    :arm(_, pivot, left, right) => {
      torque = total_weight(right) * pivot.right - total_weight(left) * pivot.left
      is_best = torque == 0
        or (torque > 0 and pivot.left == 5 * pivot.right)
        or (torque < 0 and pivot.right == 5 * pivot.left)
      is_best and is_balanced(left) and is_balanced(right)
    }
  }
}
