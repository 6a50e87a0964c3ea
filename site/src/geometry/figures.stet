// Works out where everything is, from the pose of each part. The balloon's hook is the origin, and
// y points down. Depth changes only how large a piece looks, so a level arm is always drawn level.
import vectors { vec2 }
import ../rules/branch { Hook, Id }
import ./plan { Part, Point, Pose, origin, size_of }

// An arm's wire, which is a quadratic curve.
pub data Wire { left: Point, bend: Point, right: Point }

pub fn Wire.point(self, share: F64) -> Point {
  @left.mix(@bend, share).mix(@bend.mix(@right, share), share)
}

// A part's string runs from `anchor` down to `top`.
pub data Figure { key id: Id, part: Part, pose: Pose, anchor: Point, top: Point, depth: F64 }

pub fn Figure.scale(self) -> F64 { 1.0 + 0.25 * (@depth / 600.0).tanh() }

pub fn Figure.wire(self) -> Wire {
  arch = 8.0 + 0.06 * @pose.span
  sag = 4.0 * arch * @pose.share * (1.0 - @pose.share)
  Wire { left: @on_arm(0.0, sag), bend: @on_arm(0.5, sag - 2.0 * arch), right: @on_arm(1.0, sag) }
}

fn Figure.on_arm(self, share: F64, down: F64) -> Point {
  along = (share - @pose.share) * @pose.span
  (cos, sin) = (@pose.tilt.cos(), @pose.tilt.sin())
  @top + vec2((along * cos - down * sin) * @pose.turn.cos(), along * sin + down * cos)
}

// The point that's this share of the way from the piece's top to its bottom.
pub fn Figure.down(self, share: F64) -> Point {
  @top + plumb(@pose.sway) * (size_of(@part.kind).1 * @scale() * share)
}

// Where a point is from the piece's top, as if the piece hung straight.
pub fn Figure.across_and_down(self, point: Point) -> Point {
  (offset, down) = (point - @top, plumb(@pose.sway))
  vec2(offset.x * down.y - offset.y * down.x, offset.dot(down))
}

pub fn plumb(sway: F64) -> Point { vec2(sway.sin(), sway.cos()) }

// Where a hook is.
pub data Eye { key hook: Hook, at: Point, depth: F64 }

pub const balloon_eye = Eye { hook: :balloon, at: origin, depth: 0.0 }

pub fn Figure.eyes(self) -> List<Eye> {
  match @part.kind {
    :sandbag(_) => []
    :tower(_) => [Eye { hook: :under(@id), at: @down(1.0), depth: @depth }]
    :arm => {
      (wire, reach) = (@wire(), @pose.span * @pose.turn.sin())
      [
        Eye { hook: :left_end(@id), at: wire.left, depth: @depth - reach * @pose.share },
        Eye { hook: :right_end(@id), at: wire.right, depth: @depth + reach * (1.0 - @pose.share) },
      ]
    }
  }
}

// `pose_of` is given each part, and where its hook is.
pub fn arrange(parts: [Part], pose_of: fn(Part, Point) -> Pose) -> List<Figure> {
  var figures = List<Figure>(), eyes: List<Eye> = [balloon_eye]
  for part in parts {
    eye = eyes.last_where(it => it.hook == part.hook) else panic("its parent came first")
    pose = pose_of(part, eye.at)
    top = eye.at + plumb(pose.sway) * pose.string + pose.pull
    figure = Figure { id: part.id, part, pose, anchor: eye.at, top, depth: eye.depth }
    eyes += figure.eyes()
    figures.push(figure)
  }

  figures
}
