// What the pointer is doing to the picture, from its press to its release.
import vectors { vec2 }
import ../geometry/plan { Point }
import ../rules/branch { Id }
import ./castle
import ./scene

// A sweep through the air makes one puff for each stretch of this length.
const puff_spacing = 55.0

type Gesture = pressing(Id) | fanning(last_puff: Point)

// Only one pointer is followed at a time.
data Grip { pointer: Int, gesture: Gesture }

var grip: Grip? = none

// The event has to be the <svg>'s own.
fn point_of(event: PointerEvent) -> Point {
  scene.motion.view().point_at(vec2(event.x, event.y), vec2(event.width, event.height))
}

fn can_begin(event: PointerEvent) -> Bool { @grip is none and event.button == 0 }

fn gesture_of(event: PointerEvent) -> Gesture? {
  if @grip is some(grip) and grip.pointer == event.id { grip.gesture } else { none }
}

pub fn press_piece(event: PointerEvent, id: Id) {
  if can_begin(event) { @grip = Grip { pointer: event.id, gesture: :pressing(id) } }
}

// A press on a piece bubbles up to here too, but has taken the grip by then.
pub fn press_air(event: PointerEvent) {
  if not can_begin(event) { return }
  point = point_of(event)
  @grip = Grip { pointer: event.id, gesture: :fanning(point) }
  scene.puff(point, if point.x > 0.0 { -1.0 } else { 1.0 })
}

pub fn move(event: PointerEvent) {
  point = point_of(event)
  if gesture_of(event) is some(:fanning(last_puff))
      and (point - last_puff).length() > puff_spacing {
    scene.puff(point, (0.6).copysign(point.x - last_puff.x))
    @grip = Grip { pointer: event.id, gesture: :fanning(point) }
  }
}

pub fn release(event: PointerEvent) {
  gesture = gesture_of(event) else return
  let_go()
  if gesture is :pressing(id) { tap(id) }
}

pub fn cancel(event: PointerEvent) {
  if gesture_of(event) is not none { let_go() }
}

pub fn let_go() { @grip = none }

fn tap(id: Id) {
  if castle.current.root.find(id) is :sandbag(_, _) { castle.cut(id) } else { scene.blow_on(id) }
}

// A button that's released in another window may never be reported.
task let_go_on_leaving {
  loop {
    await Window.wait_for(["blur"])
    let_go()
  }
}
