// The mobile, drawn from the back to the front.
import ../rules/branch { Branch }
import ../state/castle
import ../state/hand
import ../state/scene
import ../words { name_of }
import ./balloon { Balloon }
import ./effects { PassingEffect }
import ./pieces { HangingPiece, StuckTag, SwapMark, xy }

pub view Picture() {
  live frame = scene.motion.view()
  live in_hand = if scene.held is some(held) {
    castle.current.root.find(held.id)
  } else {
    Branch.bare
  }

  live figures =
    scene.motion.figures.sorted_by(it => (@in_hand.has(it.id), it.depth.to_int_clamped()))

  <svg
    class="mobile"
    role="img"
    aria-label="A castle in pieces, hanging from a balloon"
    viewBox="{@frame.left} {@frame.top} {@frame.width()} {@frame.height()}"
    on.pointerdown={hand.press_air(event)}
    on.pointermove={hand.move(event)}
    on.pointerup={hand.release(event)}
    on.pointercancel={hand.cancel(event)}
  >
    <Balloon/>
    for figure in @figures {
      <HangingPiece
        figure={figure}
        name={name_of(scene.motion.parts, figure.id)}
        glow={scene.motion.glow(figure.id)}
        class.chosen={castle.chosen == figure.id}
        on.pointerdown={hand.press_piece(event, figure.id)}
      />
    }
    for figure in scene.motion.figures {
      if figure.part.lever is some(lever) and lever.is_stuck() and scene.held is none {
        <StuckTag at={figure.top} name={name_of(scene.motion.parts, figure.id)}/>
      }
    }
    for eye in hand.open_eyes {
      <circle
        class="hook"
        class.target={hand.target == :hook(eye.hook)}
        r="13"
        transform="translate({xy(eye.at)})"
      />
    }
    if hand.target is some(:piece(id)) and scene.motion.figure(id) is some(figure) {
      <SwapMark figure={figure} name={name_of(scene.motion.parts, id)}/>
    }
    for effect in scene.effects { <PassingEffect effect={effect}/> }
  </svg>
}
