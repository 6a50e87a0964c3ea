// The mobile as it hangs now, and the things that a person can do to it.
import storage
import extra/undo { History }
import widgets/toasts
import ../geometry/plan { last_marked, parts_of }
import ../rules/ballast { hook_for_sandbag }
import ../rules/branch { Hook, Id, SandWeight }
import ../rules/castles { Castle }
import ../rules/flight
import ../rules/lever { Pivot }
import ../rules/mobile { Mobile, Refusal }
import ../rules/notches { Way }
import ../rules/voyage { Voyage, from_text, rescued_from, to_text }
import ../words
import ./drag

// This stands in while nothing that can be read is saved.
var rescued = Voyage {}

live saved = storage.slot("voyage", @rescued, from_text, to_text, on.outside_change: take_saved())

pub var current: Mobile = @saved.value.mobile()
pub var chosen: Id? = none
pub var history = History<Mobile>.new()

// While a grip is dragged, the parts show where its pivot would go. Nothing else here sees that.
pub live parts = parts_of(with_dragged_pivot())

pub live visited = @saved.value.places()
pub live on_card = @parts.first_where(part => part.id == @chosen) else @parts[0]
pub live sandbag_hook = hook_for_sandbag(@current, @chosen)
pub live load = @current.root.load()
pub live altitude = flight.altitude(@load)
pub live trim = flight.trim(@current)
pub live mooring = flight.mooring(@current)

// The slot has the castle that's on the screen. Every page test checks this at each step.
tested claim @saved.value.mobile() == @current

fn with_dragged_pivot() -> Mobile {
  var mobile = copy @current
  if drag.slide is some(slide) and slide.to is some(pivot) {
    mobile.slide(slide.track.id, pivot) catch _ { panic("every change rewinds the slide") }
  }

  mobile
}

// The page is asked what's showing, since a toast can be dismissed early or held by the pointer.
fn warn(text: Str) {
  if Window.find(".toast", "").any(((shown, _)) => shown.contains(text)) { return }
  toasts.show(text, kind: :warning)
}

// Every change goes through here. If the rules refuse it, the person is told why.
fn change(attempt: fn(edit Mobile) fails Refusal) {
  claim after_change called or words.reason_for called

  @history.change(edit @current, attempt) catch refusal {
    warn(words.reason_for(refusal))
    return
  }

  after_change()
}

fn after_change() {
  drag.rewind_slide()
  if @chosen is some(id) and not @current.root.has(id) { @chosen = none }

  // A tab that was frozen hasn't heard of other tabs' saves. The slot then runs `take_saved` first.
  (seen, changed) = (@saved.value, @current)
  if @saved.change(it => it.record(seen, changed)) {
    @current = changed
  } else {
    warn("Another tab had changed the castle. This is how it hangs now.")
  }
}

// Another tab has changed the castle, and an Undo here would erase its work.
fn take_saved() {
  @current = @saved.value.mobile()
  drag.rewind_slide()
  @chosen = none
  @history.clear()
}

task rescue_the_logbook {
  restart on @saved.is_unreadable

  @rescued = Voyage {}
  if not @saved.is_unreadable { return }
  @rescued = rescued_from(Storage.get(:local, "voyage") else "")
  warn("Your saved castle couldn’t be read, so this is a new one.")
}

pub fn cut(id: Id) { change(it => it.cut(id)) }

pub fn cut_chosen() {
  if @chosen is some(id) { cut(id) } else { warn("Choose a sandbag to cut.") }
}

// The half is chosen within the change, so a tab that has to catch up ends with nothing chosen.
pub fn halve(id: Id) { change(it => @chosen = it.halve(id)) }

pub fn add_sandbag(weight: SandWeight) {
  hook = @sandbag_hook
  change(it => { _ = it.add_sandbag(weight, hook) })
}

pub fn move(id: Id, hook: Hook) {
  change(it => if it.move(id, hook).lost_arm == @chosen { @chosen = none })
}

pub fn swap(first: Id, second: Id) { change(it => it.swap(first, second)) }

pub fn slide(id: Id, to: Pivot) { change(it => it.slide(id, to)) }

pub fn slide_chosen(way: Way) {
  if @chosen is none or @on_card.lever is none {
    warn(words.reason_for(:not_an_arm))
  } else if @on_card.next_notch(way) is some(notch) {
    slide(@on_card.id, notch)
  }
}

pub fn remove_arm(id: Id) { change(it => it.remove_arm(id)) }

// An arm that can't be leveled is then chosen, so that its sums are in view.
pub fn balance() {
  change(it => it.balance())
  if last_marked(@parts) is some(arm) { choose(arm) }
}

pub fn start_over(castle: Castle) {
  @chosen = none
  change(it => it = castle.mobile())
}

pub fn step_back() {
  claim @current == old @current or after_change called

  if not @history.undo(edit @current) { return }
  @chosen = none
  after_change()
}

pub fn step_forward() {
  claim @current == old @current or after_change called

  if not @history.redo(edit @current) { return }
  @chosen = none
  after_change()
}

pub fn choose(id: Id?) { @chosen = id }
