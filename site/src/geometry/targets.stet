// What a carried branch would be let go on.
import ../rules/branch { Hook, Id }
import ./figures { Eye, Figure, plumb }
import ./plan { Point, size_of }

// A ring that's about to be used is drawn this large.
const ring_radius = 22.0

// In the open air, this is how near to a hook a branch has to be let go.
const hook_reach = 80.0

const medal_reach = 28.0
const wire_reach = 12.0

// A branch moves to a hook, and swaps with a piece.
pub type Target = hook(Hook) | piece(Id)

// A ring comes before the piece that it's on, and a piece before a ring that's only nearby.
pub fn target_at(point: Point, eyes: [Eye], figures: [Figure]) -> Target? {
  eye = try eyes.min_by(it => distance(it.at, point).to_int_clamped())
  to_ring = distance(eye.at, point)
  touched = figures.filter(figure => is_on(figure, point))
  if touched.min_by(it => distance(middle_of(it), point).to_int_clamped()) is some(figure) {
    // A pivot at a bead is as near to its arm's end as the edge of a ring is.
    if to_ring > min(ring_radius, distance(middle_of(figure), point)) { return :piece(figure.id) }
  }

  if to_ring <= hook_reach { Target.hook(eye.hook) } else { none }
}

fn distance(from: Point, to: Point) -> F64 { (to - from).length() }

// The middle of a tower or a sandbag, or an arm's load.
pub fn middle_of(figure: Figure) -> Point {
  if figure.part.kind == :arm { figure.top } else { figure.down(0.5) }
}

fn is_on(figure: Figure, point: Point) -> Bool {
  offset = point - middle_of(figure)
  if figure.part.kind == :arm {
    wire = figure.wire()
    share = (point.x - wire.left.x) / (wire.right.x - wire.left.x)
    return offset.length() <= medal_reach
      or (0.0 <= share <= 1.0 and distance(wire.point(share), point) <= wire_reach)
  }

  (half_width, height) = size_of(figure.part.kind)
  down = plumb(figure.pose.sway)
  (offset.x * down.y - offset.y * down.x).abs() <= half_width * figure.scale()
    and offset.dot(down).abs() <= 0.5 * height * figure.scale()
}
