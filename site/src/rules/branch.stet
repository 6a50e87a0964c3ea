// A branch is a piece and all that hangs below it. It owns those pieces as values, so the tree
// can't have a loop, and nothing in it can have two parents.
import json { Json }
import ./lever { Lever, Pivot, best_pivot }
import ./specs { branch_at, copies, is_balanced, is_hook_of, listed, no_pivot_slid, total_weight }

// More pieces than this would be too small to pick up.
pub const max_pieces = 48

pub type Id = Int where 0 <= it < max_pieces
pub type SandWeight = Int where 1 <= it <= 9

pub table Tower | title: Str    | weight: Int {
  keep          | "Keep"        | 10
  gatehouse     | "Gatehouse"   | 8
  hall          | "Great hall"  | 7
  chapel        | "Chapel"      | 5
  observatory   | "Observatory" | 5
  belfry        | "Belfry"      | 3
  turret        | "Turret"      | 2
}

// A sandbag has no hook, so cutting one loose can't drop anything else.
pub type Branch =
  | bare
  | sandbag(id: Id, weight: SandWeight)
  | tower(id: Id, tower: Tower, below: Branch)
  | arm(id: Id, pivot: Pivot, left: Branch, right: Branch)

pub Branch is Json

// A place to hang a branch from.
pub type Hook = balloon | under(Id) | left_end(Id) | right_end(Id)

// The piece that the hook is on.
pub fn Hook.owner(self) -> Id? {
  match self {
    :balloon => none
    :under(id) | :left_end(id) | :right_end(id) => id
  }
}

// The arm that the hook is an end of.
pub fn Hook.arm(self) -> Id? {
  match self {
    :balloon | :under(_) => none
    :left_end(id) | :right_end(id) => id
  }
}

pub type Kind = sandbag(SandWeight) | tower(Tower) | arm

// One piece by itself, and where it hangs.
pub data Piece { key id: Id, kind: Kind, hook: Hook }

// The hooks on the piece itself.
pub fn Piece.hooks(self) -> List<Hook> {
  claim every hook: Hook { result.has(hook) == is_hook_of(hook, self) }

  match @kind {
    :sandbag(_) => []
    :tower(_) => [:under(@id)]
    :arm => [:left_end(@id), :right_end(@id)]
  }
}

pub fn Kind.weight(self) -> Int {
  match self {
    :sandbag(weight) => weight
    :tower(tower) => tower.weight
    :arm => 0
  }
}

// Lists the pieces from the top down, and from left to right, when the branch hangs from `hook`.
pub fn Branch.pieces(self, hook: Hook) -> List<Piece> {
  claim result == listed(self, hook)

  match self {
    :bare => []
    :sandbag(id, weight) => [Piece { id, kind: :sandbag(weight), hook }]
    :tower(id, tower, below) => [Piece { id, kind: :tower(tower), hook }] + below.pieces(:under(id))
    :arm(id, _, left, right) =>
      [Piece { id, kind: :arm, hook }] + left.pieces(:left_end(id)) + right.pieces(:right_end(id))
  }
}

pub fn Branch.load(self) -> Int {
  claim result == total_weight(self)

  match self {
    :bare => 0
    :sandbag(_, weight) => weight
    :tower(_, tower, below) => tower.weight + below.load()
    :arm(_, _, left, right) => left.load() + right.load()
  }
}

// The id of the top piece.
pub fn Branch.id(self) -> Id? {
  match self {
    :bare => none
    :sandbag(id, _) | :tower(id, _, _) | :arm(id, _, _, _) => id
  }
}

pub fn Branch.has(self, wanted: Id) -> Bool {
  claim result == (copies(self, wanted) > 0)

  match self {
    :bare => false
    :sandbag(id, _) => id == wanted
    :tower(id, _, below) => id == wanted or below.has(wanted)
    :arm(id, _, left, right) => id == wanted or left.has(wanted) or right.has(wanted)
  }
}

// Returns the branch that has this piece at its top, or a bare one if there's no such piece.
pub fn Branch.find(self, id: Id) -> Branch {
  claim result == branch_at(self, id)

  if @id() == id { return self }
  match self {
    :bare | :sandbag(_, _) => :bare
    :tower(_, _, below) => below.find(id)
    :arm(_, _, left, right) => if left.has(id) { left.find(id) } else { right.find(id) }
  }
}

// This is none unless the top piece is an arm.
pub fn Branch.lever(self) -> Lever? {
  claim (result is none) == (self is not :arm(_, _, _, _))
  claim if self is :arm(_, pivot, left, right) and result is some(lever) {
    lever.pivot == pivot
      and lever.left_load == total_weight(left)
      and lever.right_load == total_weight(right)
  }

  :arm(_, pivot, left, right) = self else return none
  Lever { pivot, left_load: left.load(), right_load: right.load() }
}

// Returns the same branch with the best pivot on every arm.
pub fn Branch.balanced(self) -> Branch {
  claim is_balanced(result)
  claim if no_pivot_slid(self, result) { result == self }
  claim total_weight(result) == total_weight(self)
  claim every hook: Hook { listed(result, hook) == listed(self, hook) }

  match self {
    :bare | :sandbag(_, _) => self
    :tower(id, tower, below) => :tower(id, tower, below.balanced())
    :arm(id, pivot, left, right) => {
      lever = Lever { pivot, left_load: left.load(), right_load: right.load() }
      :arm(id, lever.balanced_pivot(), left.balanced(), right.balanced())
    }
  }
}
