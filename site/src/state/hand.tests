import test_tabs { BrowserTab, css, wait }
import ../helpers { add_sandbag, headline, loads, numbers, open_castle, piece, position }

with test_tabs

const picture = css(".mobile")
const first_loads: List<Text> = ["61", "24", "16", "37", "14", "23"]

// Picks up a piece and carries it to a point, without letting go.
fn carry_to(tab: BrowserTab, name: Str, to: (F64, F64)) {
  (x, y) = position(tab, name)
  tab.point_at(picture, x, y + 14.0)
  tab.pointer_down()
  tab.point_at(picture, to.0, to.1)
}

fn hook_of(tab: BrowserTab, name: Str) -> (F64, F64) {
  string = numbers(tab, "[data-name='{name}'] .string.core", "d")
  (string[0], string[1])
}

fn under_the_keep(tab: BrowserTab) -> (F64, F64) {
  (x, y) = position(tab, "Keep")
  (x, y + 150.0)
}

test "a whole branch follows the pointer, and hangs from the hook where it's let go" {
  tab = open_castle()
  to = under_the_keep(tab)
  carry_to(tab, "Arm 3", to)
  wait(500ms)
  expect position(tab, "Arm 3").0.is_near(to.0, 2.0) and position(tab, "Turret").1 > to.1
  expect tab.texts(css("#status")) == ["Under the keep. Let go to hang it here."]
  tab.pointer_up()
  expect loads(tab) == ["61", "8", "53", "30", "16", "23"]
}

test "a sandbag that's dragged isn't cut, and shares a hook that's in use" {
  tab = open_castle()
  carry_to(tab, "Sandbag of 3", hook_of(tab, "Sandbag of 4"))
  expect tab.is_visible("Let go, and it shares a new arm with Sandbag of 4.")
  tab.pointer_up()
  expect loads(tab) == ["61", "21", "16", "40", "14", "26", "7"]
}

test "a branch's own hooks aren't offered to it" {
  tab = open_castle()
  carry_to(tab, "Arm 1", under_the_keep(tab))
  expect tab.count(css(".hook")) == 1 and headline(tab) == "Carry it to a ring."
  tab.pointer_up()
  expect loads(tab) == first_loads and tab.count(css(".hook")) == 0
}

test "Escape puts a branch back" {
  tab = open_castle()
  carry_to(tab, "Sandbag of 3", under_the_keep(tab))
  tab.press("escape")
  tab.pointer_up()
  expect loads(tab) == first_loads and headline(tab) == "Floating level."
}

test "a second finger neither cuts a sandbag nor drops what the first is carrying" {
  tab = open_castle()
  (first, second, to) =
    (position(tab, "Sandbag of 3"), position(tab, "Sandbag of 4"), under_the_keep(tab))
  tab.finger_down(picture, first.0, first.1 + 20.0)
  tab.finger_move(picture, to.0, to.1)
  tab.finger_down(picture, second.0, second.1 + 20.0, finger: 2)
  tab.finger_up(finger: 2)
  expect loads(tab) == first_loads
  tab.finger_up()
  expect loads(tab) == ["61", "21", "16", "40", "17", "23"]
}

test "a touch that's interrupted moves nothing, and the next one is heard" {
  tab = open_castle()
  (from, to) = (position(tab, "Sandbag of 3"), under_the_keep(tab))
  tab.finger_down(picture, from.0, from.1 + 20.0)
  tab.finger_move(picture, to.0, to.1)
  expect headline(tab) == "Under the keep."
  tab.cancel_touch()
  expect loads(tab) == first_loads and headline(tab) == "Floating level."
  tab.tap(piece("Sandbag of 4"))
  expect loads(tab)[0] == "57"
}

test "an Undo that takes away the piece in hand ends the drag" {
  tab = open_castle()
  add_sandbag(tab, 9)
  wait(1500ms)
  carry_to(tab, "Sandbag of 9", hook_of(tab, "Sandbag of 4"))
  expect headline(tab) == "Under the chapel."
  tab.press("ctrl+z")
  expect tab.count(css(".hook")) == 0
  tab.pointer_up()
  expect loads(tab) == first_loads and tab.count(css(".toast")) == 0
}
