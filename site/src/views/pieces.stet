// Draws one hanging piece, with its string.
import vectors { vec2 }
import ../geometry/figures { Figure }
import ../geometry/labels { Label, label_size }
import ../geometry/plan { Point, size_of, tower_size }
import ../rules/branch { Tower }
import ../rules/lever { Lever, most_leverage }
import ./balloon { Sandbag }
import ./grip { Notches }
import ./towers { TowerPicture }

// A tenth of a unit would make slow turns look jerky.
pub fn xy(point: Point) -> Text { "{point.x.to_fixed(2)} {point.y.to_fixed(2)}" }

fn placement(figure: Figure) -> Text {
  lean = -figure.pose.sway.to_degrees()
  "translate({xy(figure.top)}) rotate({lean.to_fixed(2)}) scale({figure.scale().to_fixed(3)})"
}

// `glow` lights the piece while a change in load passes through it. Every shape in here takes
// presses from the pieces behind it, so none may be invisible.
pub view HangingPiece(figure: Figure, name: Str, glow: F64, is_chosen: Bool, is_hovered: Bool) {
  live string = "M{xy(figure.anchor)} L{xy(figure.top)}"

  <g
    class="piece"
    class.chosen={is_chosen}
    class.hovered={is_hovered}
    data-id={figure.id}
    data-name={name}
  >
    if glow > 0.0 {
      <path class="glow" d="{@string} {curve_of(figure)}" opacity={glow}/>
    }
    <path class="string" d={@string}/>
    <path class="string core" d={@string}/>
    match figure.part.kind {
      :sandbag(weight) => <g class="body" transform={placement(figure)}>
        <Sandbag weight={weight}/>
        <Scissors/>
      </g>
      :tower(tower) => <g class="body" transform={placement(figure)}>
        <TurningTower tower={tower} turn={figure.pose.turn}/>
      </g>
      :arm => if figure.part.lever is some(lever) {
        <Arm figure={figure} lever={lever} is_chosen={is_chosen}/>
      }
    }
  </g>
}

// An arm's wire. Any other piece has none.
fn curve_of(figure: Figure) -> Text {
  if figure.part.kind != :arm { return "" }
  wire = figure.wire()
  "M{xy(wire.left)} Q{xy(wire.bend)} {xy(wire.right)}"
}

view Scissors() {
  <g class="scissors" transform="translate(13 -17)">
    <circle class="disk" r="11"/>
    <path d="M-7 -4 L3 2 M-7 4 L3 -2"/>
    <circle cx="4.5" cy="-3.6" r="2.3"/>
    <circle cx="4.5" cy="3.6" r="2.3"/>
  </g>
}

// An arm's name, and its mark if it has one. A line leads to it from the edge of its load.
pub view ArmLabel(label: Label, name: Str) {
  (box, size) = (label.box, label_size(label.is_marked))
  corner = vec2(
    label.arm.x.clamp(box.left + 4.0, box.right - 4.0),
    label.arm.y.clamp(box.top + 4.0, box.bottom - 4.0),
  )
  edge = label.arm.mix(corner, 18.0 / (corner - label.arm).length())

  <path class="leader" class.marked={label.is_marked} d="M{xy(edge)} L{xy(corner)}"/>
  <g
    class="label"
    class.marked={label.is_marked}
    data-on={name}
    transform="translate({xy(vec2(box.left, box.top))}) scale({label.zoom.to_fixed(3)})"
  >
    <rect width={size.x} height={size.y} rx="5"/>
    <text x={size.x / 2.0} y="11.5">{name}</text>
    if label.is_marked { <text x={size.x / 2.0} y="27">"can’t level"</text> }
  </g>
}

// Frames the piece that a carried branch would swap with.
pub view SwapMark(figure: Figure, name: Str) {
  (half_width, height) = size_of(figure.part.kind)
  side = half_width + 14.0
  (top, bottom) = if figure.part.kind == :arm { (-side, side) } else { (-10.0, height + 10.0) }

  <g class="swap" data-on={name} transform={placement(figure)}>
    <rect x={-side} y={top} width={2.0 * side} height={bottom - top} rx="18"/>
    <g transform="translate({side} {top})">
      <circle r="17"/>
      <path d="M9 -5 H-9 l5 -5 M-9 5 H9 l-5 5"/>
    </g>
  </g>
}

// A tower is flat, as if it were cut from card, so it narrows as it turns.
view TurningTower(tower: Tower, turn: F64) {
  width = max(turn.cos().abs(), 0.06)

  <g transform="scale({width.to_fixed(3)} 1)">
    <g transform="scale({(1.0).copysign(turn.cos())} 1)"><TowerPicture tower={tower}/></g>
    <text class="carved" y={tower_size(tower).1 + 18.0}>"{tower.weight}"</text>
  </g>
}

view Arm(figure: Figure, lever: Lever, is_chosen: Bool) {
  wire = figure.wire()
  curve = curve_of(figure)
  bead = 1.0 / F64(most_leverage + 1)

  <g class="arm" class.tilted={not lever.is_level()} class.marked={lever.is_marked()}>
    if is_chosen { <Notches figure={figure}/> }
    <path class="wire" d={curve}/>
    <path class="wire core" d={curve}/>
    for i, share in [bead, 1.0 - bead] key i {
      <circle class="bead" r="4" transform="translate({xy(wire.point(share))})"/>
    }
    for i, end in [wire.left, wire.right] key i {
      <circle class="eye" r="4" transform="translate({xy(end)})"/>
    }
    <g class="body" transform="translate({xy(figure.top)})">
      <circle class="medal" r="15"/>
      <text class="load">"{figure.part.load}"</text>
    </g>
  </g>
}
