// Draws the chosen arm's notches, and the grip that slides its pivot.
import vectors { vec2 }
import ../geometry/figures { Figure }
import ../geometry/plan { share_of }
import ../geometry/rect { Rect }
import ../rules/notches { every_notch }
import ./pieces { xy }

pub view Notches(figure: Figure) {
  live load = figure.part.load
  live shares = every_notch(@load).map(share_of)
  live wire = figure.wire()

  <path class="notches" d={@shares.map(share => "M{xy(@wire.point(share))} m0 -6 v12").join(" ")}/>
}

// `box` is the grip's own. This makes it easier to hit.
pub view GripReach(box: Rect) {
  margin = 0.6 * box.height()

  <rect
    class="reach"
    x={box.left - margin}
    y={box.top}
    width={box.width() + 2.0 * margin}
    height={box.height() + 2.0 * margin}
  />
}

pub view Grip(figure: Figure, box: Rect) {
  <path class="stem" d="M{xy(figure.top + vec2(0.0, 20.0))} V{box.top}"/>
  <g class="grip" transform="translate({box.left} {box.top}) scale({box.width() / 40.0})">
    <rect width="40" height="20" rx="10"/>
    <path d="M13 5 l-5 5 l5 5 M27 5 l5 5 l-5 5 M20 6 v8"/>
  </g>
}
