// What the pointer is doing to the picture, from its press to its release.
import vectors { vec2 }
import ../geometry/figures { Eye, Figure, balloon_eye }
import ../geometry/track { Track }
import ../geometry/motion { Held }
import ../geometry/plan { Point }
import ../geometry/targets { target_at }
import ../rules/branch { Hook, Id, Piece }
import ./aim { aim_of, point_of, units_per_pixel }
import ./castle
import ./scene

// A sweep through the air makes one puff for each stretch of this length.
const puff_spacing = 55.0

// A press is still a tap until it has moved this many pixels.
const tap_slack = 7.0

type Gesture =
  | pressing(id: Id, pixel: Point)
  | carrying(Id)
  | sliding(from_pixel: Point)
  | fanning(last_puff: Point)

// Only one pointer is followed at a time.
data Touch { pointer: Int, gesture: Gesture }

var touch: Touch? = none

live carried = scene.held?.id
live open_hooks = if @carried is some(id) { castle.current.hooks_for(id) } else { List<Hook>() }
live swaps = if @carried is some(id) { castle.current.swaps_for(id) } else { List<Piece>() }

live open_figures =
  scene.motion.figures.filter(figure => @swaps.any(piece => piece.id == figure.id))

// Where the branch that's being carried could go, and where it would go now.
pub live open_eyes = eyes_of(@open_hooks)

pub live target = if scene.held is some(held) {
  target_at(held.at, @open_eyes, @open_figures)
} else {
  none
}

fn eyes_of(hooks: [Hook]) -> List<Eye> {
  if hooks.is_empty() { return [] }
  eyes = [balloon_eye] + scene.motion.figures.flat_map(figure => figure.eyes())
  eyes.filter(eye => hooks.has(eye.hook))
}

fn pixel_of(event: PointerEvent) -> Point { vec2(event.client_x, event.client_y) }

fn gesture_of(event: PointerEvent) -> Gesture? {
  if @touch is some(touch) and touch.pointer == event.id { touch.gesture } else { none }
}

// `gripped` is the arm whose grip is showing.
pub fn press(event: PointerEvent, gripped: Figure?) {
  if @touch is not none or event.button != 0 { return }
  match aim_of(event) {
    :piece(id) => @touch = Touch { pointer: event.id, gesture: :pressing(id, pixel_of(event)) }
    :grip => if gripped is some(arm) { press_grip(event, arm) }
    :sky => press_air(event)
  }
}

fn press_grip(event: PointerEvent, figure: Figure) {
  @touch = Touch { pointer: event.id, gesture: :sliding(pixel_of(event)) }
  scene.hold_track(Track.of(figure))
}

fn press_air(event: PointerEvent) {
  point = point_of(event)
  @touch = Touch { pointer: event.id, gesture: :fanning(point) }
  castle.select(none)
  scene.puff(point, if point.x > 0.0 { -1.0 } else { 1.0 })
}

pub fn move(event: PointerEvent) {
  aim.hover(if @touch is none and not event.touch { event } else { none })
  gesture = gesture_of(event) else return
  match gesture {
    :pressing(id, pixel) => if (pixel_of(event) - pixel).length() > tap_slack { carry(event, id) }
    :carrying(id) => carry(event, id)
    :sliding(from_pixel) => slide(event, from_pixel)
    :fanning(last_puff) => fan(event, last_puff)
  }
}

fn carry(event: PointerEvent, id: Id) {
  @touch = Touch { pointer: event.id, gesture: :carrying(id) }
  scene.hold(Held { id, at: point_of(event) })
}

fn slide(event: PointerEvent, from_pixel: Point) {
  track = scene.track else return
  scale = units_per_pixel(event)
  castle.preview_slide(track.id, track.pivot_after((event.client_x - from_pixel.x) * scale))
}

fn fan(event: PointerEvent, last_puff: Point) {
  point = point_of(event)
  if (point - last_puff).length() < puff_spacing { return }
  @touch = Touch { pointer: event.id, gesture: :fanning(point) }
  scene.puff(point, (0.6).copysign(point.x - last_puff.x))
}

pub fn release(event: PointerEvent) {
  gesture = gesture_of(event) else return
  match gesture {
    :pressing(id, _) => tap(id)
    :carrying(id) => match @target {
      some(:hook(hook)) => castle.move(id, hook)
      some(:piece(other)) => castle.swap(id, other)
      none => {}
    }
    :sliding(_) => castle.keep_preview()
    :fanning(_) => {}
  }

  let_go()
}

pub fn cancel(event: PointerEvent) {
  if gesture_of(event) is not none { let_go() }
}

pub fn let_go() {
  @touch = none
  scene.hold(none)
  scene.hold_track(none)
  castle.end_preview()
}

fn tap(id: Id) {
  if castle.current.root.find(id) is :sandbag(_, _) { return castle.cut(id) }
  castle.select(id)
  scene.blow_on(id)
}

// A button that's released in another window may never be reported.
task let_go_on_leaving {
  loop {
    await Window.wait_for(["blur"])
    let_go()
  }
}

// A key or a second finger can change the castle, and take away the piece that's in hand.
task let_go_on_change {
  restart on castle.current

  let_go()
}

// Only the chosen arm has a grip.
task let_go_on_choosing {
  restart on castle.chosen

  if scene.track is not none { let_go() }
}
