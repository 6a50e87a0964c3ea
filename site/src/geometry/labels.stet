// Finds room for the names of the chosen arm and the marked ones.
import vectors { vec2 }
import ../rules/branch { Id }
import ./figures { Figure, balloon_eye }
import ./plan { Point }
import ./rect { Rect }
import ./track { grip_of }

// Labels grow with the grip, but not so far that a few of them would hide a crowded castle.
const most_zoom = 2.0

const hook_room = 9.0
const load_room = 21.0
const wire_room = 4.0

// A label stays in view unless that would take it further than this from its arm.
const longest_detour = 250.0

// The best come first. A positive x is away from the arm above, whose wire is on the other side.
const directions = [(1.0, -0.5), (0.6, -1.0), (-1.0, -0.5), (-0.6, -1.0), (1.0, 0.5), (-1.0, 0.5)]

// `arm` is where the arm's load is drawn.
pub data Label { key id: Id, is_marked: Bool, arm: Point, box: Rect, zoom: F64 }

// A marked arm's label has a second line.
pub fn label_size(is_marked: Bool) -> Point {
  if is_marked { vec2(88.0, 38.0) } else { vec2(62.0, 23.0) }
}

// No label covers a hook, the grip, an arm's load or another label. They keep off the wires
// too, which are tried every so often along their length.
pub fn labels_of(figures: [Figure], chosen: Id?, frame: Rect, grip_zoom: F64) -> List<Label> {
  arms = figures.filter(figure => figure.part.kind == :arm)
  eyes = [balloon_eye] + figures.flat_map(figure => figure.eyes())
  var taken =
    eyes.map(eye => square(eye.at, hook_room)) + arms.map(arm => square(arm.top, load_room))
  for arm in arms {
    (wire, steps) = (arm.wire(), 2 + (arm.pose.span / 60.0).to_int_clamped())
    for step in 1..steps {
      taken.push(square(wire.point(F64(step) / F64(steps)), wire_room))
    }

    if arm.id == chosen { taken.push(grip_of(arm, grip_zoom)) }
  }

  zoom = min(grip_zoom, most_zoom)
  var labels = List<Label>()
  for arm in arms {
    is_marked = arm.part.is_marked()
    if not is_marked and arm.id != chosen { continue }
    box = room_near(arm, label_size(is_marked) * zoom, taken, frame)
    taken.push(box)
    labels.push(Label { id: arm.id, is_marked, arm: arm.top, box, zoom })
  }

  labels
}

fn square(center: Point, half: F64) -> Rect {
  Rect {
    left: center.x - half,
    top: center.y - half,
    right: center.x + half,
    bottom: center.y + half,
  }
}

// This looks further and further out, so it always finds room in the end.
fn room_near(arm: Figure, size: Point, taken: [Rect], frame: Rect) -> Rect {
  outward = if arm.part.hook is :left_end(_) { -1.0 } else { 1.0 }
  var reach = load_room + 2.0
  loop {
    for (x, y) in directions {
      corner = arm.top + vec2(x * outward, y) * reach
      left = if x * outward > 0.0 { corner.x } else { corner.x - size.x }
      top = if y > 0.0 { corner.y } else { corner.y - size.y }
      box = Rect { left, top, right: left + size.x, bottom: top + size.y }
      is_near_enough = frame.holds(box) or reach > longest_detour
      if is_near_enough and not taken.any(other => other.overlaps(box)) { return box }
    }

    reach *= 1.25
  }
}
