import ../rules/castles { Castle }
import ../rules/helpers { Sandbags, adding_then_cutting, changed }
import ./figures { arrange }
import ./frame { frame_around }
import ./plan { Pose, parts_of }

fn covers(box: Rect, point: Point, radius: F64) -> Bool {
  box.left - radius < point.x < box.right + radius
    and box.top - radius < point.y < box.bottom + radius
}

test "the chosen arm and each marked one have a label, which is clear of every hook and the grip" (
  castle: Castle,
  sandbags: Sandbags,
  cuts: List<u8>,
  choice: u8,
  twist: u8,
) {
  var mobile = changed(castle, adding_then_cutting(sandbags, cuts))
  mobile.balance()
  parts = parts_of(mobile)
  figures = arrange(parts, (part, _) => Pose { ..part.rest, turn: F64(Int(twist) * part.id).sin() })
  arms = figures.filter(figure => figure.part.kind == :arm)
  chosen = arms[choice % arms.size]
  marked = parts.filter(part => part.is_marked()).map(part => part.id)
  for zoom in [1.0, 1.8, 5.0] {
    labels = labels_of(figures, chosen.id, frame_around(parts), zoom)
    expect labels.filter(label => label.is_marked).map(label => label.id) == marked
    expect labels.size == marked.size + Int(not marked.has(chosen.id))
    expect labels.any(label => label.id == chosen.id)
    grip = grip_of(chosen, zoom)
    for label in labels {
      box = label.box
      expect box.right <= grip.left
        or box.left >= grip.right
        or box.bottom <= grip.top
        or box.top >= grip.bottom
      for figure in figures {
        expect not covers(box, figure.anchor, 8.0)
        for eye in figure.eyes() { expect not covers(box, eye.at, 8.0) }
      }
    }
  }
}

test "in a starting castle, an arm's name is in view and beside it" {
  parts = parts_of(each(Castle.all).mobile())
  (figures, frame) = (arrange(parts, (part, _) => part.rest), frame_around(parts))
  zoom = each(1.0, 2.0)
  for part in parts {
    labels = labels_of(figures, part.id, frame, zoom)
    expect labels.size == Int(part.kind == :arm)
    for label in labels {
      expect frame.holds(label.box) and covers(label.box, label.arm, 50.0 * zoom)
    }
  }
}
