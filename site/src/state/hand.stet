// What a pointer's presses and moves in the picture do, and what it can reach as it goes.
import vectors { vec2 }
import ../geometry/figures { Eye, balloon_eye }
import ../geometry/track { Track }
import ../geometry/motion { Held }
import ../geometry/plan { Point }
import ../geometry/targets { target_at }
import ../rules/branch { Branch, Hook, Id, Piece }
import ./aim { aim_of, point_of, units_per_pixel }
import ./castle
import ./drag { Slide }
import ./scene

// A sweep through the air makes one puff for each stretch of this length.
const puff_spacing = 55.0

// A press is still a tap until it has moved this many pixels.
const tap_slack = 7.0

// The arm whose grip is showing.
pub live gripped = scene.motion.figures.first_where(
  it => it.id == castle.chosen and it.part.kind == :arm and @carried is none
)

live carried = drag.held?.id
pub live branch = if @carried is some(id) { castle.current.root.find(id) } else { Branch.bare }
live open_hooks = if @carried is some(id) { castle.current.hooks_for(id) } else { List<Hook>() }
live swaps = if @carried is some(id) { castle.current.swaps_for(id) } else { List<Piece>() }

live open_figures =
  scene.motion.figures.filter(figure => @swaps.any(piece => piece.id == figure.id))

// Where the branch that's being carried could go, and where it would go now.
pub live open_eyes = eyes_of(@open_hooks)

pub live target = if drag.held is some(held) {
  target_at(held.at, @open_eyes, @open_figures)
} else {
  none
}

fn eyes_of(hooks: [Hook]) -> List<Eye> {
  if hooks.is_empty() { return [] }
  eyes = [balloon_eye] + scene.motion.figures.flat_map(figure => figure.eyes())
  eyes.filter(eye => hooks.has(eye.hook))
}

fn pixel_of(event: PointerEvent) -> Point { vec2(event.client_x, event.client_y) }

pub fn press(event: PointerEvent) {
  if drag.gesture is not none or event.button != 0 { return }
  match aim_of(event) {
    :piece(id) => drag.follow(event.id, :pressing(id, pixel_of(event)))
    :grip => press_grip(event)
    :sky => press_air(event)
  }
}

fn press_grip(event: PointerEvent) {
  arm = @gripped else return
  track = Track.of(arm) else panic("only an arm has a grip")
  drag.follow(event.id, :sliding(Slide { track, from_pixel: pixel_of(event) }))
}

fn press_air(event: PointerEvent) {
  point = point_of(event)
  drag.follow(event.id, :fanning(point))
  castle.choose(none)
  scene.puff(point, if point.x > 0.0 { -1.0 } else { 1.0 })
}

pub fn move(event: PointerEvent) {
  aim.hover(if drag.gesture is none and not event.touch { event } else { none })
  gesture = drag.gesture_of(event.id) else return
  match gesture {
    :pressing(id, pixel) => if (pixel_of(event) - pixel).length() > tap_slack { carry(event, id) }
    :carrying(held) => carry(event, held.id)
    :sliding(slide) => move_grip(event, slide)
    :fanning(last_puff) => fan(event, last_puff)
  }
}

fn carry(event: PointerEvent, id: Id) {
  drag.follow(event.id, :carrying(Held { id, at: point_of(event) }))
}

fn move_grip(event: PointerEvent, slide: Slide) {
  distance = (event.client_x - slide.from_pixel.x) * units_per_pixel(event)
  drag.follow(event.id, :sliding(Slide { ..slide, to: slide.track.pivot_after(distance) }))
}

fn fan(event: PointerEvent, last_puff: Point) {
  point = point_of(event)
  if (point - last_puff).length() < puff_spacing { return }
  drag.follow(event.id, :fanning(point))
  scene.puff(point, (0.6).copysign(point.x - last_puff.x))
}

pub fn release(event: PointerEvent) {
  gesture = drag.gesture_of(event.id) else return
  match gesture {
    :pressing(id, _) => tap(id)
    :carrying(held) => match @target {
      some(:hook(hook)) => castle.move(held.id, hook)
      some(:piece(other)) => castle.swap(held.id, other)
      none => {}
    }
    :sliding(slide) => if slide.to is some(pivot) { castle.slide(slide.track.id, pivot) }
    :fanning(_) => {}
  }

  drag.end()
}

pub fn cancel(event: PointerEvent) {
  if drag.gesture_of(event.id) is not none { drag.end() }
}

fn tap(id: Id) {
  if castle.current.root.find(id) is :sandbag(_, _) { return castle.cut(id) }
  castle.choose(id)
  scene.blow_on(id)
}

// A button that's released in another window may never be reported.
task call_off_on_leaving {
  loop {
    await Window.wait_for(["blur"])
    drag.end()
  }
}

// A key or a second finger can change the castle, and take away the piece that's in hand.
task call_off_on_change {
  restart on castle.current

  drag.end()
}

// Only the chosen arm has a grip.
task call_off_on_choosing {
  restart on castle.chosen

  if drag.slide is not none { drag.end() }
}
