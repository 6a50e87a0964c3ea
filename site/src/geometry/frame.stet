// The part of the picture that's in view.
import vectors { vec2 }
import ../rules/branch { Hook }
import ./body { widest_turn_of }
import ./figures { Figure }
import ./plan { Part, Point, Pose, origin, size_of }

const margin = 24.0

pub data Frame { left: F64, top: F64, right: F64, bottom: F64 }
pub Frame is vector

pub fn Frame.width(self) -> F64 { @right - @left }
pub fn Frame.height(self) -> F64 { @bottom - @top }

pub fn Frame.overlaps(self, other: Frame) -> Bool {
  @left < other.right and other.left < @right and @top < other.bottom and other.top < @bottom
}

pub fn Frame.holds(self, other: Frame) -> Bool {
  @left <= other.left and other.right <= @right and @top <= other.top and other.bottom <= @bottom
}

// All the places where the breeze can take a hook. It can be up to `depth` nearer or further.
data Sweep { hook: Hook, box: Frame, depth: F64 }

// The frame that holds the balloon and every part, however the breeze turns the arms. A tower that
// has come nearer is drawn larger, which lowers all that hangs from it.
pub fn Frame.around(parts: [Part]) -> Frame {
  var frame = Frame { left: -300.0, top: -272.0, right: 300.0, bottom: 400.0 }
  var sweeps: List<Sweep> = [Sweep { hook: :balloon, box: box_round([origin]), depth: 0.0 }]
  for part in parts {
    above = sweeps.last_where(it => it.hook == part.hook) else panic("its parent came first")
    figures = extremes_of(part, above.depth)
    eyes = figures.flat_map(figure => figure.eyes())
    for eye in figures[0].eyes() {
      places = eyes.filter(it => it.hook == eye.hook)
      box = above.box + box_round(places.map(it => it.at))
      depth = places.map(it => it.depth).max() else panic("it has this hook")
      sweeps.push(Sweep { hook: eye.hook, box, depth })
    }

    frame.include(above.box + box_round(figures.flat_map(feet_of) + eyes.map(eye => eye.at)))
  }

  frame
}

// A part at its nearest and its furthest, facing front and turned each way, hung from the origin.
fn extremes_of(part: Part, deepest: F64) -> List<Figure> {
  (widest, top) = (widest_turn_of(part), vec2(0.0, part.rest.string))
  [-deepest, deepest].flat_map(depth => [-widest, 0.0, widest].map(turn => {
    Figure { id: part.id, part, pose: Pose { ..part.rest, turn }, anchor: origin, top, depth }
  }))
}

// A piece's two bottom corners.
fn feet_of(figure: Figure) -> List<Point> {
  side = vec2(size_of(figure.part.kind).0 * figure.scale(), 0.0)
  [figure.down(1.0) - side, figure.down(1.0) + side]
}

fn box_round(points: [Point]) -> Frame {
  var box = Frame { left: points[0].x, top: points[0].y, right: points[0].x, bottom: points[0].y }
  for point in points {
    box.left = min(box.left, point.x)
    box.top = min(box.top, point.y)
    box.right = max(box.right, point.x)
    box.bottom = max(box.bottom, point.y)
  }

  box
}

fn Frame.include(edit self, box: Frame) {
  @left = min(@left, box.left - margin)
  @right = max(@right, box.right + margin)
  @top = min(@top, box.top - margin)
  @bottom = max(@bottom, box.bottom + margin)
}

// The frame is fitted in the middle of an element that's `size` pixels large.
pub fn Frame.units_per_pixel(self, size: Point) -> F64 {
  max(@width() / max(size.x, 1.0), @height() / max(size.y, 1.0))
}

pub fn Frame.point_at(self, pixel: Point, size: Point) -> Point {
  center = vec2(@left + @right, @top + @bottom) * 0.5
  center + (pixel - size * 0.5) * @units_per_pixel(size)
}
