// What a pointer is aimed at in the picture. Every event here has to be the <svg>'s own.
import browser
import vectors { vec2 }
import ../geometry/plan { Point }
import ../geometry/targets { near_miss }
import ../rules/branch { Id }
import ./scene

// A finger may miss a sandbag by this many pixels more than a mouse may.
const finger_slack = 12.0

pub type Aim = piece(Id) | grip | sky

// The last move of a mouse that's over the picture, and what a click there would reach.
var hovering: PointerEvent? = none
pub var hovered = Aim.sky

pub fn point_of(event: PointerEvent) -> Point {
  scene.motion.frame().point_at(vec2(event.x, event.y), vec2(event.width, event.height))
}

pub fn units_per_pixel(event: PointerEvent) -> F64 {
  scene.motion.frame().units_per_pixel(vec2(event.width, event.height))
}

// This doesn't go by the event's target, since a browser may move that to something near a finger.
pub fn aim_of(event: PointerEvent) -> Aim {
  front = document.element_from_point(event.client_x, event.client_y) else return :sky
  if front.closest(".piece")?.get_attribute("data-id") is some(id) {
    return :piece(id.to_int() else panic("a piece is drawn with its id"))
  }

  if front.closest(".grip") is not none { return :grip }
  slack = if event.touch { finger_slack * units_per_pixel(event) } else { 0.0 }
  if near_miss(point_of(event), scene.motion.figures, slack) is some(id) { return :piece(id) }
  if front.matches(".reach") { :grip } else { :sky }
}

pub fn hover(event: PointerEvent?) { @hovering = event }

// The pieces drift under a mouse that's still.
task follow_the_mouse {
  restart on @hovering

  @hovered = :sky
  event = @hovering else return
  loop {
    @hovered = aim_of(event)
    await sleep(100ms)
  }
}
