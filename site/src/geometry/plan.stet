// The shape that a mobile settles into in still air: how long each string and arm is, and how far
// each arm tilts. Lengths are in the picture's units, and angles are in radians.
import vectors
import ../rules/branch { Branch, Hook, Id, Kind, Piece, Tower }
import ../rules/lever { Lever, Pivot }
import ../rules/mobile { Mobile }
import ../rules/notches { Way }
import ../rules/specs { branch_at, listed, total_weight }

pub type Point = vectors.Vec2<F64>

pub const origin: Point = vectors.vec2(0.0, 0.0)

// Each tower stands on a lump of rock this deep, which has its hook at the tip.
pub const rock_depth = 38.0

const gap = 44.0
const steepest_tilt = 0.62

// How one piece hangs. `share` is the part of an arm's span that's left of its pivot, `tilt` lowers
// its right end, `turn` is about the string, and `sway` swings the string to the right. `pull` is
// how far the piece has been drawn away from the end of its string.
pub data Pose {
  string: F64 = 0.0,
  span: F64 = 0.0,
  share: F64 = 0.0,
  tilt: F64 = 0.0,
  turn: F64 = 0.0,
  sway: F64 = 0.0,
  pull: Point = origin,
}

pub Pose is vector

// A piece, with all that's needed to draw it. Its load includes its own weight.
pub data Part { key id: Id, kind: Kind, hook: Hook, load: Int, lever: Lever?, rest: Pose }

// This is none at that bead, and for any piece but an arm.
pub fn Part.next_notch(self, way: Way) -> Pivot? {
  notches.next_notch(try @lever?.pivot, @load, way)
}

// Only an arm can be marked.
pub fn Part.is_marked(self) -> Bool { @lever is some(lever) and lever.is_marked() }

// Of several marked arms, this is the one that Balance chooses and the status names.
pub fn last_marked(parts: [Part]) -> Id? { parts.last_where(part => part.is_marked())?.id }

// A part always comes after the one that it hangs from.
pub fn parts_of(mobile: Mobile) -> List<Part> {
  claim result.map(part => Piece { id: part.id, kind: part.kind, hook: part.hook })
    == listed(mobile.root, :balloon)
  claim every part in result {
    part.load == total_weight(branch_at(mobile.root, part.id))
      and part.lever == mobile.root.find(part.id).lever()
  }

  mobile.pieces().map(piece => {
    branch = mobile.root.find(piece.id)
    rest = Pose { ..arm_at_rest(branch), string: string_length(piece.kind, piece.hook) }
    Part {
      id: piece.id,
      kind: piece.kind,
      hook: piece.hook,
      load: branch.load(),
      lever: branch.lever(),
      rest,
    }
  })
}

// A tower's half width, and its height above its rock.
pub table tower_size(tower: Tower) -> (F64, F64) {
  :keep        => (52.0, 114.0)
  :gatehouse   => (52.0, 86.0)
  :hall        => (52.0, 80.0)
  :chapel      => (37.0, 104.0)
  :observatory => (35.0, 96.0)
  :belfry      => (28.0, 100.0)
  :turret      => (26.0, 76.0)
}

// A piece's half width and its height, without what hangs from it.
pub fn size_of(kind: Kind) -> (F64, F64) {
  match kind {
    :sandbag(weight) => (15.0 + 1.5 * F64(weight), 36.0 + 3.6 * F64(weight))
    :tower(tower) => (tower_size(tower).0, tower_size(tower).1 + rock_depth)
    :arm => (16.0, 16.0)
  }
}

// The smaller towers hang lower, which keeps neighbors from lining up in a row.
fn string_length(kind: Kind, hook: Hook) -> F64 {
  match kind {
    :arm => 44.0
    :sandbag(_) => if hook is :under(_) { 36.0 } else { 70.0 }
    :tower(tower) => if hook is :under(_) { 30.0 } else { 84.0 - 6.0 * F64(tower.weight) }
  }
}

// An arm is just long enough to keep its two branches apart.
fn arm_at_rest(branch: Branch) -> Pose {
  lever = branch.lever() else return Pose {}
  Pose { span: room_for(branch).span, share: share_of(lever.pivot), tilt: tilt_of(lever) }
}

pub fn share_of(pivot: Pivot) -> F64 { F64(pivot.left) / F64(pivot.left + pivot.right) }

// The tilt grows with the distance from the pivot to the center of the load. The square root lets
// a single stone show on even the heaviest arm.
pub fn tilt_of(lever: Lever) -> F64 {
  if lever.is_level() { return 0.0 }
  length = lever.pivot.left + lever.pivot.right
  off_center = F64(lever.torque()) / F64(length * (lever.left_load + lever.right_load))
  (steepest_tilt * (1.7 * off_center.abs().sqrt()).tanh()).copysign(off_center)
}

// How far a branch reaches to each side of its string, and the span of the arm at its top.
data Room { left: F64, right: F64, span: F64 = 0.0 }

fn room_for(branch: Branch) -> Room {
  match branch {
    :bare => Room { left: 30.0, right: 30.0 }
    :sandbag(_, _) => Room { left: 34.0, right: 34.0 }
    :tower(_, tower, below) => {
      (own, lower) = (tower_size(tower).0, room_for(below))
      Room { left: max(own, lower.left), right: max(own, lower.right) }
    }
    :arm(_, pivot, left, right) => {
      (west, east, share) = (room_for(left), room_for(right), share_of(pivot))
      span = west.right + gap + east.left
      Room { left: west.left + span * share, right: east.right + span * (1.0 - share), span }
    }
  }
}
