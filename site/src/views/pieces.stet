// Draws one hanging piece, with its string.
import ../geometry/figures { Figure }
import ../geometry/plan { Point, tower_size }
import ../rules/branch { Tower }
import ../rules/lever { Lever, most_leverage }
import ./balloon { Sandbag }
import ./towers { TowerPicture }

// A tenth of a unit would make slow turns look jerky.
pub fn xy(point: Point) -> Text { "{point.x.to_fixed(2)} {point.y.to_fixed(2)}" }

fn placement(figure: Figure) -> Text {
  "translate({xy(figure.top)}) rotate({(-figure.pose.sway.to_degrees()).to_fixed(2)}) scale({figure.scale().to_fixed(3)})"
}

pub view HangingPiece(figure: Figure, name: Str) {
  live kind = figure.part.kind
  live string = "M{xy(figure.anchor)} L{xy(figure.top)}"

  <g class="piece" data-name={name}>
    <path class="string" d={@string}/>
    <path class="string core" d={@string}/>
    match @kind {
      :sandbag(weight) => <g class="body" transform={placement(figure)}>
        <Sandbag weight={weight}/>
      </g>
      :tower(tower) => <g class="body" transform={placement(figure)}>
        <TurningTower tower={tower} turn={figure.pose.turn}/>
      </g>
      :arm => if figure.part.lever is some(lever) { <Arm figure={figure} lever={lever}/> }
    }
  </g>
}

// A tower is flat, as if it were cut from card, so it narrows as it turns.
view TurningTower(tower: Tower, turn: F64) {
  width = max(turn.cos().abs(), 0.06)

  <g transform="scale({width.to_fixed(3)} 1)">
    <g transform="scale({(1.0).copysign(turn.cos())} 1)"><TowerPicture tower={tower}/></g>
    <text class="carved" y={tower_size(tower).1 + 18.0}>"{tower.weight}"</text>
  </g>
}

view Arm(figure: Figure, lever: Lever) {
  wire = figure.wire()
  curve = "M{xy(wire.left)} Q{xy(wire.bend)} {xy(wire.right)}"
  bead = 1.0 / F64(most_leverage + 1)

  <g class="arm" class.tilted={not lever.is_level()}>
    <path class="wire" d={curve}/>
    <path class="wire core" d={curve}/>
    for i, share in [bead, 1.0 - bead] key i {
      <circle class="bead" r="4" transform="translate({xy(wire.point(share))})"/>
    }
    for i, end in [wire.left, wire.right] key i {
      <circle class="eye" r="4" transform="translate({xy(end)})"/>
    }
    <g class="body" transform="translate({xy(figure.top)})">
      <circle class="medal" r="15"/>
      <text class="load">"{figure.part.load}"</text>
    </g>
  </g>
}
