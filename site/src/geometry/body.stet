// One moving piece. Each number of its pose is on a damped spring, which pulls it toward its rest.
import math { pi, tau }
import ./figures { plumb }
import ./track { Track }
import ./plan { Part, Point, Pose, origin }

// A change in load takes this many seconds to climb from one piece to the next.
pub const hop_time = 0.24

pub data Body {
  pose: Pose,
  speed: Pose = Pose {},
  aim: Pose,             // This is the old rest, until the news of a change arrives.
  news_in: F64 = -10.0,  // Seconds until that news arrives, and negative once it has.
  support: Point,        // Where the piece is held from.
  support_speed: Point = origin,
}

// A new piece unreels from its hook.
pub fn Body.new(part: Part, anchor: Point) -> Body {
  pose = Pose { span: part.rest.span * 0.2, share: part.rest.share }
  Body { pose, aim: part.rest, support: anchor }
}

// This rises from 0 to 1 as the news arrives, and then fades.
pub fn Body.glow(self) -> F64 {
  max(0.0, if @news_in > 0.0 { 1.0 - @news_in / 0.1 } else { 1.0 + @news_in / 0.7 })
}

pub fn Body.advance(edit self, part: Part, breeze: F64, seconds: F64) {
  @news_in -= seconds
  if @news_in <= 0.0 { @aim = part.rest }
  @speed += @acceleration(part, breeze) * seconds
  @pose += @speed * seconds
  @pose.share = @pose.share.clamp(0.0, 1.0)
  @pose.sway = @pose.sway.clamp(-1.1, 1.1)

  // The strings have swivels, so a piece that has spun round doesn't unwind.
  @pose.turn = (@pose.turn + pi).floor_mod(tau) - pi
}

fn Body.acceleration(self, part: Part, breeze: F64) -> Pose {
  off = @aim - @pose
  twist = if part.kind == :arm { 0.55 } else { 2.2 }
  Pose {
    string: 60.0 * off.string - 5.0 * @speed.string,
    span: 14.0 * off.span - 7.5 * @speed.span,
    share: 14.0 * off.share - 7.5 * @speed.share,
    tilt: 11.0 * off.tilt - 2.0 * @speed.tilt,
    turn: twist * (breeze - @pose.turn) - 0.7 * @speed.turn,
    sway: 13.0 * off.sway - 1.5 * @speed.sway,
    pull: off.pull * 45.0 - @speed.pull * 10.0,
  }
}

// Puts the piece's top at `point`, whatever its springs would do.
pub fn Body.hold_at(edit self, point: Point, anchor: Point) {
  @pose.pull = point - anchor - plumb(@pose.sway) * @pose.string
  @speed.pull = origin
}

// Keeps an arm's wire on `track`, and runs its pivot along that to `share`.
pub fn Body.slide_along(edit self, track: Track, share: F64, anchor: Point, seconds: F64) {
  ease = 1.0 - (-24.0 * seconds).exp()
  @pose.share += (share - @pose.share) * ease
  @pose.turn += (track.turn - @pose.turn) * ease
  @speed.share = 0.0
  @speed.turn = 0.0
  @hold_at(track.wire.point(@pose.share), anchor)
}

// A piece lags behind when its support speeds up, and so it swings.
pub fn Body.feel_support(edit self, anchor: Point, seconds: F64) {
  support = anchor + @pose.pull
  speed = (support - @support) * (1.0 / seconds)
  jolt = speed - @support_speed
  @speed.sway = (@speed.sway - jolt.x / 420.0).clamp(-5.0, 5.0)
  @support = support
  @support_speed = speed
}

// A positive push is to the right. It moves a heavy piece less than a light one.
pub fn Body.push(edit self, part: Part, push: F64) {
  kick = push / F64(part.load + 2).sqrt()
  if part.kind == :arm {
    // Neighbors turn opposite ways, as if each had caught the air differently.
    way = if part.hook is :left_end(_) { -1.0 } else { 1.0 }
    @speed.turn = (@speed.turn + 1.3 * kick * way).clamp(-2.6, 2.6)
  } else {
    @speed.sway = (@speed.sway + 3.0 * kick).clamp(-2.2, 2.2)
    @speed.turn = (@speed.turn + 14.0 * kick).clamp(-9.0, 9.0)
  }
}

// The angle to which still air turns a piece. Those with more below them turn more slowly.
pub fn breeze_on(part: Part, time: F64) -> F64 {
  pace = 1.6 / (6.0 + F64(part.load)).sqrt()
  breeze_reach(part) * (time * pace + 2.4 * F64(part.id)).sin()
}

fn breeze_reach(part: Part) -> F64 {
  if part.kind == :arm { 0.86 - 0.007 * F64(min(part.load, 64)) } else { 0.4 }
}

// An arm's spring carries it up to a fifth further than the breeze turns it.
pub fn widest_turn_of(arm: Part) -> F64 { 1.2 * breeze_reach(arm) }
