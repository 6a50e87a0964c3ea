// What the page calls things.
import ./geometry/plan { Part, last_marked }
import ./geometry/targets { Target }
import ./rules/branch { Hook, Id }
import ./rules/flight { Place, Trim, altitude }
import ./rules/lever { Lever, Load, most_leverage }
import ./rules/mobile { Mobile, Refusal }

// Arms are numbered in the order that they're listed, from the top.
pub fn name_of(parts: [Part], id: Id) -> Text {
  at = parts.find_where(part => part.id == id) else panic("only a hanging piece is named")
  match parts[at].kind {
    :sandbag(weight) => "Sandbag of {weight}"
    :tower(tower) => tower.title
    :arm => "Arm {parts[..at].count(part => part.kind == :arm) + 1}"
  }
}

pub fn state_of(lever: Lever) -> Text {
  if lever.is_level() { return "is level" }
  if lever.is_marked() { return "can’t level" }
  if lever.torque() > 0 { "sinks right" } else { "sinks left" }
}

pub fn place_of(parts: [Part], hook: Hook) -> Text {
  match hook {
    :balloon => "Under the balloon"
    :under(id) => "Under the {name_of(parts, id).lower_ascii()}"
    :left_end(id) => "{name_of(parts, id)}, left end"
    :right_end(id) => "{name_of(parts, id)}, right end"
  }
}

// Returns a headline for a branch that's being carried, and what letting go would do.
pub fn status_in_hand(mobile: Mobile, parts: [Part], id: Id, target: Target?) -> (Text, Text) {
  match target {
    some(:hook(hook)) => ("{place_of(parts, hook)}.", outcome_of_move(mobile, parts, id, hook))
    some(:piece(other)) =>
      ("Swap with {name_of(parts, other)}.", "Let go, and the two exchange hooks.")
    none => (
      "Carry it to a ring.",
      "Or onto another piece, to swap. Let go anywhere else to put it back.",
    )
  }
}

fn outcome_of_move(mobile: Mobile, parts: [Part], id: Id, hook: Hook) -> Text {
  moved = mobile.foresee_move(id, hook) catch refusal { return reason_for(refusal) }
  match moved.landing {
    :where_it_was => "This is where it was."
    :on_the_other_end => "Let go, and the two ends of its arm change places."
    :alone => "Let go to hang it here."
    :beside(other) => "Let go, and it shares a new arm with {name_of(parts, other)}."
  }
}

// The castle isn't said to moor until the grip is let go.
pub fn status_of_slide(parts: [Part], id: Id) -> (Text, Text) {
  lever = parts.first_where(part => part.id == id)?.lever else panic("only an arm has a grip")
  (
    "{name_of(parts, id)} {state_of(lever)}.",
    "Let go to leave the pivot here, or press Escape to put it back.",
  )
}

pub table reason_for(refusal: Refusal) -> Str {
  :no_such_piece   => "That piece has gone."
  :no_such_hook    => "That hook has gone."
  :from_itself     => "A branch can’t hang from itself."
  :not_apart       => "A piece can’t swap with one that’s above or below it."
  :full            => "There’s no wire left. Cut a sandbag or remove a spare arm first."
  :not_a_sandbag   => "Only sandbags can be cut loose."
  :too_light       => "A sandbag of 1 stone is too light to halve."
  :not_an_arm      => "Choose an arm to slide its pivot."
  :not_a_spare_arm => "Both ends of that arm are in use."
}

// Returns a headline, and what to do about it.
pub fn status_of(parts: [Part], trim: Trim, mooring: Place?) -> (Text, Text) {
  if mooring is some(place) { return ("Moored at {place.title}.", place.greeting) }
  if trim.marked > 0 {
    return ("{trim.marked.with_noun("arm", "arms")} can’t be leveled.", advice_on_marks(parts))
  }

  if trim.tilted > 0 {
    return (
      "{trim.tilted.with_noun("arm tilts", "arms tilt")}.",
      "Balance slides the pivots to suit the new loads.",
    )
  }

  ("Floating level.", "Snip a sandbag, blow on a tower, or drag a branch to a new hook.")
}

fn advice_on_marks(parts: [Part]) -> Text {
  spare = last_marked(parts.filter(part => has_a_bare_end(part, parts)))
    else return "One end carries over {most_leverage} times the other. Hang more on the light end."
  "{name_of(parts, spare)} has a bare end. Choose it and press Remove, or hang something there."
}

fn has_a_bare_end(part: Part, parts: [Part]) -> Bool {
  part.kind == :arm and parts.count(other => other.hook.arm() == part.id) < 2
}

pub fn way_to(place: Place, load: Load, trim: Trim) -> Text {
  if altitude(load) == place.altitude {
    return if trim.is_level() { "moored" } else { "not level" }
  }

  if load > place.load() { "drop {load - place.load()}" } else { "add {place.load() - load}" }
}
