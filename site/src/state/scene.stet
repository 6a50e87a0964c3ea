// All that moves from one frame to the next.
import vectors { vec2 }
import ../geometry/figures { Figure }
import ../geometry/motion { Motion }
import ../geometry/plan { Point }
import ../rules/branch { Id, SandWeight }
import ./castle
import ./chimes
import ./drag

const effect_seconds = 2.0

// A tower rings if a puff comes this near to its middle.
const chime_reach = 45.0

pub type Passing = sandbag(SandWeight) | puff(strength: F64)

// Something that's drawn for a moment, and isn't part of the mobile.
pub data Effect { key number: Int, what: Passing, at: Point, start: F64 }

pub var motion = Motion(castle.parts)
pub var effects: List<Effect> = []
var effect_count = 0

// Rounding lets the landscape stop being redrawn once the castle has settled.
pub live altitude = @motion.altitude.round_to(1)

task animate {
  var last_frame = await Window.next_frame()
  loop {
    now = await Window.next_frame()

    // A hidden tab gets no frames, and one long step would throw the springs off.
    seconds = min(now - last_frame, 50.0) / 1000.0
    last_frame = now
    has_breeze = not Window.matches_media("(prefers-reduced-motion: reduce)")
    @motion.advance(seconds, has_breeze, held: drag.held, track: drag.slide?.track)
    if @motion.just_reached(seconds).first() is some(part) { chimes.ring(part.load) }
    oldest = @motion.time - effect_seconds
    @effects.retain(effect => effect.start > oldest)
  }
}

task follow_the_castle {
  restart on castle.parts

  for figure in @motion.dropped_by(castle.parts) {
    if figure.part.kind is :sandbag(weight) { show(:sandbag(weight), figure.top) }
  }

  @motion.follow(castle.parts)
}

// A positive strength blows to the right.
pub fn puff(at: Point, strength: F64) {
  @motion.blow(at, strength)
  show(:puff(strength), at)
  for figure in @motion.figures {
    is_near = (figure.down(0.5) - at).length() < chime_reach
    if is_near and figure.part.kind is :tower(tower) { chimes.ring(tower.weight) }
  }
}

pub fn blow_on(id: Id) {
  if @motion.figure(id) is some(figure) { puff(figure.down(0.5) - vec2(20.0, 0.0), 1.4) }
}

// A gust crosses the castle from left to right.
pub action gust() {
  skip if running

  towers = @motion.figures.filter(figure => figure.part.kind is :tower(_))
  for tower in towers.sorted_by(figure => figure.top.x.to_int_clamped()) {
    puff(tower.down(0.5), 0.7)
    await sleep(110ms)
  }
}

fn show(what: Passing, at: Point) {
  @effect_count += 1
  @effects.push(Effect { number: @effect_count, what, at, start: @motion.time })
}
