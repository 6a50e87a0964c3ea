// The drag that's under way, from a pointer's press to its release. This is the only record of it.
// hand.stet leads it, and the castle, the scene and the views read it.
import ../geometry/motion { Held }
import ../geometry/plan { Point }
import ../geometry/track { Track }
import ../rules/branch { Id }
import ../rules/lever { Pivot }

pub type Gesture =
  | pressing(id: Id, pixel: Point)
  | carrying(Held)
  | sliding(Slide)
  | fanning(last_puff: Point)

// `to` is where letting go would leave the pivot. It's none until the grip has moved.
pub data Slide { track: Track, from_pixel: Point, to: Pivot? = none }

// Only one pointer is followed at a time.
data Drag { pointer: Int, gesture: Gesture }

var current: Drag? = none

pub live gesture = @current?.gesture
pub live held: Held? = if @gesture is some(:carrying(held)) { held } else { none }
pub live slide: Slide? = if @gesture is some(:sliding(slide)) { slide } else { none }

// This is none for any pointer but the one that's followed.
pub fn gesture_of(pointer: Int) -> Gesture? {
  if @current?.pointer == pointer { @gesture } else { none }
}

pub fn follow(pointer: Int, gesture: Gesture) { @current = Drag { pointer, gesture } }

// Puts a dragged pivot back where the castle has it, until the grip next moves.
pub fn rewind_slide() {
  if @current is some(drag) and @slide is some(slide) {
    follow(drag.pointer, :sliding(Slide { ..slide, to: none }))
  }
}

pub fn end() { @current = none }
