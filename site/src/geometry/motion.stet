// The whole mobile in motion. This is only for show: it follows the rules' answers, and nothing
// here can change them.
import ../rules/branch { Id }
import ../rules/flight
import ./body { Body, breeze_on, hop_time }
import ./figures { Figure, arrange }
import ./frame { frame_around }
import ./rect { Rect }
import ./track { Track }
import ./plan { Part, Point }

const puff_reach = 170.0

// A piece that someone is carrying, and where their hand is.
pub data Held { id: Id, at: Point }

pub type Motion {
  pub readonly parts: List<Part>,
  pub readonly figures: List<Figure>,
  pub readonly altitude: F64,
  pub readonly time: F64 = 0.0,
  bodies: Map<Id, Body>,
  steady_frame: Rect,
  frame_aim: Rect,
  altitude_aim: F64,
  climb: F64 = 0.0,
}

pub fn Motion.new(parts: [Part]) -> Motion {
  figures = arrange(parts, (part, _) => part.rest)
  bodies = Map.of(figures, it => (it.id, Body { pose: it.pose, aim: it.pose, support: it.anchor }))
  (frame, altitude) = (frame_around(parts), altitude_of(parts))
  Motion {
    parts,
    figures,
    altitude,
    bodies,
    steady_frame: frame,
    frame_aim: frame,
    altitude_aim: altitude,
  }
}

fn altitude_of(parts: [Part]) -> F64 { F64(flight.altitude(parts.first()?.load else 0)) }

pub fn Motion.figure(self, id: Id) -> Figure? { @figures.first_where(figure => figure.id == id) }

pub fn Motion.glow(self, id: Id) -> F64 { @bodies[id].glow() }

// The parts that a change has reached within the last step, which was this long.
pub fn Motion.just_reached(self, seconds: F64) -> List<Part> {
  @parts.filter(part => -seconds <= @bodies[part.id].news_in < 0.0)
}

// The frame lags behind a climb, so the castle is seen to lurch.
pub fn Motion.frame(self) -> Rect {
  lag = 34.0 * (@climb / 250.0).tanh()
  @steady_frame + Rect { left: 0.0, top: lag, right: 0.0, bottom: lag }
}

// The pieces that a new arrangement leaves behind. A halving only pours sand from bag to bag, and
// so does its Undo, so neither drops anything.
pub fn Motion.dropped_by(self, parts: [Part]) -> List<Figure> {
  gone = @figures.filter(figure => not has_piece(parts, figure.part))
  went = gone.map(figure => figure.part)
  came = parts.filter(part => not has_piece(@parts, part))
  if is_halving(went, came) or is_halving(came, went) { [] } else { gone }
}

fn has_piece(parts: [Part], wanted: Part) -> Bool {
  parts.any(part => part.id == wanted.id and part.kind == wanted.kind)
}

fn is_halving(whole: [Part], halved: [Part]) -> Bool {
  whole is [sandbag]
    and halved is [arm, _, _]
    and arm.hook == sandbag.hook
    and arm.load == sandbag.load
}

// Heads for a new arrangement, with each piece starting from where it is now.
pub fn Motion.follow(edit self, parts: [Part]) {
  var bodies = Map<Id, Body>()
  figures = arrange(parts, (part, anchor) => {
    var body = Body(part, anchor)
    if @figure(part.id) is some(before) and before.part.kind == part.kind {
      body = @bodies[part.id]
      body.pose.pull += before.anchor - anchor
    }

    bodies[part.id] = body
    body.pose
  })

  @bodies = bodies
  @send_news(parts)
  @figures = figures
  @parts = parts
  @frame_aim = frame_around(parts)
}

// Each changed part hears one hop later than the changed parts below it.
fn Motion.send_news(edit self, parts: [Part]) {
  var delays = Map<Id, F64>()
  for part in reverse parts {
    if @parts.any(it => it.id == part.id and it.load == part.load and it.lever == part.lever) {
      continue
    }

    delay = delays.get(part.id) else 0.0
    @bodies[part.id].news_in = delay
    if part.hook.owner() is some(parent) {
      delays[parent] = max(delays.get(parent) else 0.0, delay + hop_time)
    }
  }
}

// Pushes the towers and sandbags near `point`, and turns the arms that they hang from.
pub fn Motion.blow(edit self, point: Point, strength: F64) {
  var from_below = Map<Id, F64>()
  for figure in reverse @figures {
    nearness = max(0.0, 1.0 - (figure.down(0.5) - point).length() / puff_reach)
    passed_up = from_below.get(figure.id) else 0.0
    push = if figure.part.kind == :arm { passed_up } else { strength * nearness + 0.2 * passed_up }
    @bodies[figure.id].push(figure.part, push)
    if figure.part.hook.owner() is some(parent) { from_below.get_or_insert(parent, 0.0) += push }
  }
}

pub fn Motion.advance(
  edit self,
  seconds: F64,
  has_breeze: Bool,
  held: Held? = none,
  track: Track? = none,
) {
  if seconds <= 0.0 { return }
  @time += seconds
  carried = held.map(it => @toward_hand(it, seconds))
  @figures = arrange(@parts, (part, anchor) => {
    edit body = @bodies[part.id]
    body.advance(part, if has_breeze { breeze_on(part, @time) } else { 0.0 }, seconds)
    if carried is some(it) and it.id == part.id { body.hold_at(it.at, anchor) }
    if track is some(it) and it.id == part.id {
      body.slide_along(it, part.rest.share, anchor, seconds)
    }

    body.feel_support(anchor, seconds)
    body.pose
  })

  if held is none and track is none {
    @steady_frame += (@frame_aim - @steady_frame) * (2.0 * seconds)
  }

  @float(seconds)
}

// A piece that's picked up by its foot slides until it's held by its top.
fn Motion.toward_hand(self, held: Held, seconds: F64) -> Held {
  figure = @figure(held.id) else return held
  Held { ..held, at: held.at.mix(figure.top, (-24.0 * seconds).exp()) }
}

// The balloon is the last to hear of a change.
fn Motion.float(edit self, seconds: F64) {
  if @bodies.all((_, body) => body.news_in <= 0.0) { @altitude_aim = altitude_of(@parts) }
  @climb += (2.6 * (@altitude_aim - @altitude) - 2.5 * @climb) * seconds
  @altitude = max(0.0, @altitude + @climb * seconds)
}
