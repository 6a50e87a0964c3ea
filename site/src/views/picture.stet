// The mobile, drawn from the back to the front.
import ../state/castle
import ../state/scene
import ../words { name_of }
import ./balloon { Balloon }
import ./effects { PassingEffect }
import ./pieces { HangingPiece, StuckTag }

pub view Picture() {
  live frame = scene.motion.view()

  <svg
    class="mobile"
    role="img"
    aria-label="A castle in pieces, hanging from a balloon"
    viewBox="{@frame.left} {@frame.top} {@frame.width()} {@frame.height()}"
  >
    <Balloon/>
    for figure in scene.motion.figures.sorted_by(it => it.depth.to_int_clamped()) {
      <HangingPiece
        figure={figure}
        name={name_of(scene.motion.parts, figure.id)}
        glow={scene.motion.glow(figure.id)}
        on.press={if figure.part.kind is :sandbag(_) { castle.cut(figure.id) }}
      />
    }
    for figure in scene.motion.figures {
      if figure.part.lever is some(lever) and lever.is_stuck() {
        <StuckTag at={figure.top} name={name_of(scene.motion.parts, figure.id)}/>
      }
    }
    for effect in scene.effects { <PassingEffect effect={effect}/> }
  </svg>
}
