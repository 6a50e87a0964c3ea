// What a carried branch would be let go on, and which piece a press has just missed.
import ../rules/branch { Hook, Id }
import ./figures { Eye, Figure }
import ./plan { Point, size_of }

// A ring that's about to be used is drawn this large.
const ring_radius = 22.0

// In the open air, this is how near to a hook a branch has to be let go.
const hook_reach = 80.0

const medal_reach = 28.0
const wire_reach = 12.0

// A sandbag of any size can be hit this far above its knot or to either side, and this far below.
const sandbag_reach = 34.0
const sandbag_reach_below = 70.0

// A branch moves to a hook, and swaps with a piece.
pub type Target = hook(Hook) | piece(Id)

// A ring comes before the piece that it's on, and a piece before a ring that's only nearby.
pub fn target_at(point: Point, eyes: [Eye], figures: [Figure]) -> Target? {
  eye = try eyes.min_by(it => distance(it.at, point).to_int_clamped())
  to_ring = distance(eye.at, point)
  touched = figures.filter(figure => is_on(figure, point))
  if touched.min_by(it => distance(middle_of(it), point).to_int_clamped()) is some(figure) {
    // A pivot at a bead is as near to its arm's end as the edge of a ring is.
    if to_ring > min(ring_radius, distance(middle_of(figure), point)) { return :piece(figure.id) }
  }

  if to_ring <= hook_reach { Target.hook(eye.hook) } else { none }
}

// For a press where no piece is drawn. Of the sandbags and the arms' loads that are within reach,
// this is the one whose middle is nearest. `slack` adds to a sandbag's reach.
pub fn near_miss(point: Point, figures: [Figure], slack: F64) -> Id? {
  near = figures.filter(figure => is_within_reach(figure, point, slack))
  near.min_by(it => distance(middle_of(it), point).to_int_clamped())?.id
}

fn is_within_reach(figure: Figure, point: Point, slack: F64) -> Bool {
  match figure.part.kind {
    :tower(_) => false
    :arm => distance(figure.top, point) <= medal_reach
    :sandbag(_) => {
      offset = figure.across_and_down(point)
      reach = sandbag_reach * figure.scale() + slack
      offset.x.abs() <= reach and -reach <= offset.y <= sandbag_reach_below * figure.scale() + slack
    }
  }
}

fn distance(from: Point, to: Point) -> F64 { (to - from).length() }

// The middle of a tower or a sandbag, or an arm's load.
pub fn middle_of(figure: Figure) -> Point {
  if figure.part.kind == :arm { figure.top } else { figure.down(0.5) }
}

fn is_on(figure: Figure, point: Point) -> Bool {
  if figure.part.kind == :arm {
    wire = figure.wire()
    share = (point.x - wire.left.x) / (wire.right.x - wire.left.x)
    return distance(figure.top, point) <= medal_reach
      or (0.0 <= share <= 1.0 and distance(wire.point(share), point) <= wire_reach)
  }

  (half_width, height) = size_of(figure.part.kind)
  offset = figure.across_and_down(point)
  offset.x.abs() <= half_width * figure.scale() and 0.0 <= offset.y <= height * figure.scale()
}
