// Works out the frame, which is the part of the picture that's in view.
import vectors { vec2 }
import ../rules/branch { Hook }
import ./body { widest_turn_of }
import ./figures { Figure }
import ./plan { Part, Point, Pose, origin, size_of }
import ./rect { Rect, box_round }

const margin = 24.0

// All the places where the breeze can take a hook. It can be up to `depth` nearer or further.
data Sweep { hook: Hook, box: Rect, depth: F64 }

// The frame that holds the balloon and every part, however the breeze turns the arms. A tower that
// has come nearer is drawn larger, which lowers all that hangs from it.
pub fn frame_around(parts: [Part]) -> Rect {
  var frame = Rect { left: -300.0, top: -272.0, right: 300.0, bottom: 400.0 }
  var sweeps: List<Sweep> = [Sweep { hook: :balloon, box: box_round([origin]), depth: 0.0 }]
  for part in parts {
    above = sweeps.last_where(it => it.hook == part.hook) else panic("its parent came first")
    figures = extremes_of(part, above.depth)
    eyes = figures.flat_map(figure => figure.eyes())
    for eye in figures[0].eyes() {
      places = eyes.filter(it => it.hook == eye.hook)
      box = above.box + box_round(places.map(it => it.at))
      depth = places.map(it => it.depth).max() else panic("it has this hook")
      sweeps.push(Sweep { hook: eye.hook, box, depth })
    }

    include(edit frame, above.box + box_round(figures.flat_map(feet_of) + eyes.map(eye => eye.at)))
  }

  frame
}

// A part at its nearest and its furthest, facing front and turned each way, hung from the origin.
fn extremes_of(part: Part, deepest: F64) -> List<Figure> {
  (widest, top) = (widest_turn_of(part), vec2(0.0, part.rest.string))
  [-deepest, deepest].flat_map(depth => [-widest, 0.0, widest].map(turn => {
    Figure { id: part.id, part, pose: Pose { ..part.rest, turn }, anchor: origin, top, depth }
  }))
}

// A piece's two bottom corners.
fn feet_of(figure: Figure) -> List<Point> {
  side = vec2(size_of(figure.part.kind).0 * figure.scale(), 0.0)
  [figure.down(1.0) - side, figure.down(1.0) + side]
}

fn include(edit frame: Rect, box: Rect) {
  frame.left = min(frame.left, box.left - margin)
  frame.right = max(frame.right, box.right + margin)
  frame.top = min(frame.top, box.top - margin)
  frame.bottom = max(frame.bottom, box.bottom + margin)
}
