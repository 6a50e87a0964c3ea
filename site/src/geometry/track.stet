// The grip that hangs under the chosen arm's load, and the track that it's dragged along.
import ../rules/branch { Id }
import ../rules/lever { Pivot }
import ../rules/notches
import ./figures { Figure, Wire }
import ./plan { Pose, share_of }
import ./rect { Rect }

// This is far enough down to clear the load.
const grip_drop = 25.0

// An arm that has turned further is too nearly end on to slide along, or has its left on the right.
const widest_turn = 0.9

// Where an arm's grip is drawn, when it's enlarged by `zoom`.
pub fn grip_of(figure: Figure, zoom: F64) -> Rect {
  (x, top) = (figure.top.x, figure.top.y + grip_drop)
  Rect { left: x - 20.0 * zoom, top, right: x + 20.0 * zoom, bottom: top + 20.0 * zoom }
}

// An arm's wire stays where it was when the grip was taken, so the pivot can follow the pointer.
pub data Track { id: Id, wire: Wire, turn: F64, start: Pivot, notches: List<Pivot> }

// This is none unless the piece is an arm.
pub fn Track.of(figure: Figure) -> Track? {
  start = try figure.part.lever?.pivot
  turn = figure.pose.turn.clamp(-widest_turn, widest_turn)
  wire = Figure { ..figure, pose: Pose { ..figure.pose, turn } }.wire()
  Track { id: figure.id, wire, turn, start, notches: notches.every_notch(figure.part.load) }
}

// The notch that's nearest once the grip has gone this far to the right. A pivot that starts
// between two notches stays there until one of them is nearer.
pub fn Track.pivot_after(self, distance: F64) -> Pivot {
  x = @x_of(@start) + distance
  var nearest = @start
  for notch in @notches {
    if (@x_of(notch) - x).abs() < (@x_of(nearest) - x).abs() { nearest = notch }
  }

  nearest
}

fn Track.x_of(self, pivot: Pivot) -> F64 { @wire.point(share_of(pivot)).x }
