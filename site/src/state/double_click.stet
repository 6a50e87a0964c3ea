// A menu closes on the first half of a double click. This keeps the second half from whatever was
// behind it.
import browser
import vectors { vec2 }
import ../geometry/plan { Point }

// A click on any of these uncovers part of the page.
const closers = "[role=menuitem], [role=option], dialog button, .toast button"

// The second half begins within this long of the first, and within this many pixels.
const longest_gap = 500ms
const widest_gap = 30.0

data Click { pixel: Point, time: MonotonicTime }

// This is none once there has been a separate press.
var closing_click: Click? = none
var is_second_half = false

// These listeners hear each event before any element does.
pub fn listen() {
  window.on_pointerdown(event => press(event), capture: true)
  window.on_mousedown(event => if @is_second_half { swallow(event) }, capture: true)
  window.on_click(event => click(event), capture: true)
}

fn click_of(event: MouseEvent) -> Click {
  Click { pixel: vec2(event.client_x, event.client_y), time: Clock.monotonic() }
}

fn press(event: MouseEvent) {
  second = click_of(event)
  @is_second_half = @closing_click is some(first)
    and second.time - first.time <= longest_gap
    and (second.pixel - first.pixel).length() <= widest_gap
  if @is_second_half { event.stop_propagation() } else { @closing_click = none }
}

fn click(event: MouseEvent) {
  // A key made this click.
  if event.detail == 0 { return }
  if @is_second_half {
    swallow(event)
    @is_second_half = false
  } else if event.target?.as<Element>()?.closest(closers) is not none {
    @closing_click = click_of(event)
  }
}

fn swallow(event: MouseEvent) {
  event.prevent_default()
  event.stop_propagation()
}
