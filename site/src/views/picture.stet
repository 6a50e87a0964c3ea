// The mobile, drawn from the back to the front.
import page
import vectors { vec2 }
import ../geometry/labels { labels_of }
import ../geometry/track { grip_of }
import ../state/aim
import ../state/castle
import ../state/drag
import ../state/hand
import ../state/scene
import ../words { name_of }
import ./balloon { Balloon }
import ./effects { PassingEffect }
import ./grip { Grip, GripReach }
import ./pieces { ArmLabel, HangingPiece, SwapMark, xy }

pub view Picture() {
  var size = vec2(960.0, 700.0)
  live frame = scene.motion.frame()
  live figures =
    scene.motion.figures.sorted_by(it => (hand.branch.has(it.id), it.depth.to_int_clamped()))

  // A grip can still be hit, and a name read, when the castle is drawn small.
  live zoom = max(1.0, 0.7 * @frame.units_per_pixel(@size))

  live cursor: Literal = match aim.hovered {
    :piece(id) => if castle.current.root.find(id) is :sandbag(_, _) { "pointer" } else { "grab" }
    :grip => "ew-resize"
    :sky => "auto"
  }

  // page.watch_rect would measure the picture again after every frame.
  task measure {
    loop {
      await next_draw()
      if page.rect(".mobile") is some(box) { @size = vec2(box.width, box.height) }
      await Window.wait_for(["resize"])
    }
  }

  <svg
    class="mobile"
    role="img"
    aria-label="A castle in pieces, hanging from a balloon"
    viewBox="{@frame.left} {@frame.top} {@frame.width()} {@frame.height()}"
    style.cursor={@cursor}
    on.pointerdown={hand.press(event)}
    on.pointermove={hand.move(event)}
    on.pointerup={hand.release(event)}
    on.pointercancel={hand.cancel(event)}
    on.pointerleave={aim.hover(none)}
  >
    <Balloon/>
    // This is behind the pieces, so that it takes no press from them.
    if hand.gripped is some(arm) {
      <GripReach box={grip_of(arm, @zoom)}/>
    }
    for figure in @figures {
      <HangingPiece
        figure={figure}
        name={name_of(scene.motion.parts, figure.id)}
        glow={scene.motion.glow(figure.id)}
        is_chosen={castle.chosen == figure.id}
        is_hovered={aim.hovered == :piece(figure.id)}
      />
    }
    if drag.held is none {
      for label in labels_of(scene.motion.figures, castle.chosen, @frame, @zoom) {
        <ArmLabel label={label} name={name_of(scene.motion.parts, label.id)}/>
      }
    }
    if hand.gripped is some(arm) {
      <Grip figure={arm} box={grip_of(arm, @zoom)}/>
    }
    for eye in hand.open_eyes {
      <circle
        class="hook"
        class.target={hand.target == :hook(eye.hook)}
        r="13"
        transform="translate({xy(eye.at)})"
      />
    }
    if hand.target is some(:piece(id)) and scene.motion.figure(id) is some(figure) {
      <SwapMark figure={figure} name={name_of(scene.motion.parts, id)}/>
    }
    for effect in scene.effects { <PassingEffect effect={effect}/> }
  </svg>
}
