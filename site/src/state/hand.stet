// What the pointer is doing to the picture, from its press to its release.
import vectors { vec2 }
import ../geometry/figures { Eye, balloon_eye }
import ../geometry/motion { Held }
import ../geometry/plan { Point }
import ../geometry/targets { target_at }
import ../rules/branch { Hook, Id, Piece }
import ./castle
import ./scene

// A sweep through the air makes one puff for each stretch of this length.
const puff_spacing = 55.0

// A press is still a tap until it has moved this many pixels.
const tap_slack = 7.0

type Gesture = pressing(id: Id, pixel: Point) | carrying(Id) | fanning(last_puff: Point)

// Only one pointer is followed at a time.
data Grip { pointer: Int, gesture: Gesture }

var grip: Grip? = none

live carried = scene.held?.id
live open_hooks = if @carried is some(id) { castle.current.hooks_for(id) } else { List<Hook>() }
live swaps = if @carried is some(id) { castle.current.swaps_for(id) } else { List<Piece>() }

live open_figures =
  scene.motion.figures.filter(figure => @swaps.any(piece => piece.id == figure.id))

// Where the branch that's being carried could go, and where it would go now.
pub live open_eyes = eyes_of(@open_hooks)

pub live target = if scene.held is some(held) {
  target_at(held.at, @open_eyes, @open_figures)
} else {
  none
}

fn eyes_of(hooks: [Hook]) -> List<Eye> {
  if hooks.is_empty() { return [] }
  eyes = [balloon_eye] + scene.motion.figures.flat_map(figure => figure.eyes())
  eyes.filter(eye => hooks.has(eye.hook))
}

fn pixel_of(event: PointerEvent) -> Point { vec2(event.client_x, event.client_y) }

// The event has to be the <svg>'s own.
fn point_of(event: PointerEvent) -> Point {
  scene.motion.view().point_at(vec2(event.x, event.y), vec2(event.width, event.height))
}

fn can_begin(event: PointerEvent) -> Bool { @grip is none and event.button == 0 }

fn gesture_of(event: PointerEvent) -> Gesture? {
  if @grip is some(grip) and grip.pointer == event.id { grip.gesture } else { none }
}

pub fn press_piece(event: PointerEvent, id: Id) {
  if can_begin(event) {
    @grip = Grip { pointer: event.id, gesture: :pressing(id, pixel_of(event)) }
  }
}

// A press on a piece bubbles up to here too, but has taken the grip by then.
pub fn press_air(event: PointerEvent) {
  if not can_begin(event) { return }
  point = point_of(event)
  @grip = Grip { pointer: event.id, gesture: :fanning(point) }
  castle.select(none)
  scene.puff(point, if point.x > 0.0 { -1.0 } else { 1.0 })
}

pub fn move(event: PointerEvent) {
  gesture = gesture_of(event) else return
  match gesture {
    :pressing(id, pixel) => if (pixel_of(event) - pixel).length() > tap_slack { carry(event, id) }
    :carrying(id) => carry(event, id)
    :fanning(last_puff) => fan(event, last_puff)
  }
}

fn carry(event: PointerEvent, id: Id) {
  @grip = Grip { pointer: event.id, gesture: :carrying(id) }
  scene.hold(Held { id, at: point_of(event) })
}

fn fan(event: PointerEvent, last_puff: Point) {
  point = point_of(event)
  if (point - last_puff).length() < puff_spacing { return }
  @grip = Grip { pointer: event.id, gesture: :fanning(point) }
  scene.puff(point, (0.6).copysign(point.x - last_puff.x))
}

pub fn release(event: PointerEvent) {
  gesture = gesture_of(event) else return
  match gesture {
    :pressing(id, _) => tap(id)
    :carrying(id) => match @target {
      some(:hook(hook)) => castle.move(id, hook)
      some(:piece(other)) => castle.swap(id, other)
      none => {}
    }
    :fanning(_) => {}
  }

  let_go()
}

pub fn cancel(event: PointerEvent) {
  if gesture_of(event) is not none { let_go() }
}

pub fn let_go() {
  @grip = none
  scene.hold(none)
}

fn tap(id: Id) {
  if castle.current.root.find(id) is :sandbag(_, _) { return castle.cut(id) }
  castle.select(id)
  scene.blow_on(id)
}

// A button that's released in another window may never be reported.
task let_go_on_leaving {
  loop {
    await Window.wait_for(["blur"])
    let_go()
  }
}

// A key or a second finger can change the castle, and take away the piece that's in hand.
task let_go_on_change {
  restart on castle.current

  let_go()
}
