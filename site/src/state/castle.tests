import test_tabs { BrowserTab, css, wait }
import ../helpers {
  card, cascade_loads, gauges, hang, headline, loads, open_castle, piece, swap_with,
}

with test_tabs

test "Undo brings back a sandbag, and Redo cuts it again" {
  tab = open_castle()
  tab.click(piece("Sandbag of 6"))
  tab.click("Undo")
  expect gauges(tab)[0] == "61 stone" and tab.is_visible(piece("Sandbag of 6"))
  expect tab.is_disabled("Undo")
  tab.click("Redo")
  expect gauges(tab)[0] == "55 stone" and tab.is_disabled("Redo")
}

test "balancing a level castle leaves nothing to undo" {
  tab = open_castle()
  tab.click("Balance")
  expect tab.is_disabled("Undo")
}

test "starting over keeps the logbook, and can be undone" {
  tab = open_castle()
  tab.click(piece("Sandbag of 3"))
  tab.click("Balance")
  helpers.start_over(tab, "Cascade")
  expect loads(tab) == cascade_loads and tab.is_visible("1 of 6 visited")
  tab.click("Undo")
  expect headline(tab) == "Moored at the monastery."
}

test "the castle, its pivots and the logbook outlast a reload" {
  tab = open_castle()
  tab.click(piece("Sandbag of 3"))
  tab.click("Balance")
  tab.click(piece("Sandbag of 6"))
  tab.reload()
  expect loads(tab) == ["52", "21", "16", "31", "14", "17"]
  expect headline(tab) == "3 arms tilt." and tab.is_visible("1 of 6 visited")
}

// Enough of the page to tell these castles apart: the loads, the tilts, the marks and the logbook.
fn summary(tab: BrowserTab) -> List<Text> {
  loads(tab) + tab.texts(css("#status strong, .label.marked, aside h2 small"))
}

fn take_step(tab: BrowserTab, step: Str) {
  match step {
    "cut" => tab.click(piece("Sandbag of 3"))
    "add" => helpers.add_sandbag(tab, 9)
    "halve" => helpers.halve(tab, "Sandbag of 6")
    "move" => hang(tab, "Turret", "Under the observatory")
    "swap" => {
      helpers.choose(tab, "Keep")
      swap_with(tab, "Chapel")
    }
    "slide" => {
      helpers.choose(tab, "Arm 1")
      tab.click("Slide right")
    }
    "leave an end bare" => {
      hang(tab, "Sandbag of 1", "Under the balloon")
      tab.click("Cut")
    }
    "start over" => helpers.start_over(tab, "Cascade")
    else => tab.click(step)
  }
}

test "each kind of change reaches the other tab, and outlasts a reload there" {
  set_time_limit(120s)
  (tab, other) = (open_castle(), open_castle())
  first_steps = ["cut", "Balance", "Undo", "Redo", "add", "move", "swap", "Balance", "slide"]
  for step in first_steps[..] + ["leave an end bare", "Remove", "halve", "start over"] {
    before = summary(tab)
    take_step(tab, step)
    after = summary(tab)
    expect after != before and summary(other) == after
    other.reload()
    expect summary(other) == after
  }
}

test "what was undone stays undone after a reload, and the logbook keeps its stamp" {
  tab = open_castle()
  tab.click(piece("Sandbag of 3"))
  tab.click("Balance")
  tab.click("Undo")
  tab.click("Undo")
  tab.reload()
  expect gauges(tab)[0] == "61 stone" and tab.is_visible("1 of 6 visited")
}

test "a change that's refused leaves Undo and Redo as they were" {
  tab = open_castle()
  tab.click(piece("Sandbag of 3"))
  tab.click("Undo")
  tab.press("delete")
  expect tab.is_visible("Choose a sandbag to cut.")
  helpers.choose(tab, "Arm 1")
  tab.press("delete")
  expect tab.is_visible("Only sandbags can be cut loose.")
  expect tab.is_disabled("Undo") and tab.is_enabled("Redo")
}

test "a repeated warning shows once, and again after it has gone or been dismissed" {
  set_time_limit(120s)
  tab = open_castle()
  toast = css(".toast")
  for _ in 0..3 { tab.press("delete") }
  expect tab.count(toast) == 1
  tab.click("Dismiss")
  helpers.choose(tab, "Keep")
  for key in ["delete", "]", "delete", "["] { tab.press(key) }
  expect tab.count(toast) == 2
  wait(6s)
  expect tab.count(toast) == 0
  for _ in 0..2 {
    tab.press("delete")
    expect tab.count(toast) == 1 and tab.is_visible("Only sandbags can be cut loose.")
    tab.click("Dismiss")
  }
}

test "the warning that a change couldn't be saved shows once, however many fail" {
  tab = open_castle()
  tab.set_storage_full(true)
  helpers.choose(tab, "Arm 1")
  for _ in 0..3 { tab.press("]") }
  expect tab.screen().split_text("couldn't be saved").list().size == 2
}

test "a change that can't be saved stays on the screen, and is saved with the next" {
  tab = open_castle()
  tab.set_storage_full(true)
  tab.click(piece("Sandbag of 3"))
  expect gauges(tab)[0] == "58 stone"
  tab.set_storage_full(false)
  tab.click(piece("Sandbag of 6"))
  tab.reload()
  expect gauges(tab)[0] == "52 stone"
}

test "with no room to save, even over a damaged save, the logbook and Undo go on working" {
  set_time_limit(120s)
  tab = open_castle()
  tab.store(:local, "voyage", cascade_at_the_moon().replace("keep", each("keep", "turret")))
  tab.set_storage_full(true)
  for step in ["cut", "Balance", "Undo"] { take_step(tab, step) }
  expect gauges(tab)[0] == "58 stone" and tab.is_visible("2 of 6 visited")
  tab.set_storage_full(false)
  take_step(tab, "add")
  tab.reload()
  expect gauges(tab)[0] == "67 stone" and tab.is_visible("2 of 6 visited")
}

test "a save that has a field from a later version can still be changed" {
  tab = open_castle()
  tab.store(:local, "voyage", cascade_at_the_moon().replace(`"visited"`, `"wind":3,"visited"`))
  tab.reload()
  take_step(tab, "cut")
  tab.reload()
  expect loads(tab) == ["58", "42", "29", "18", "11", "6"] and tab.is_visible("1 of 6 visited")
}

test "if the browser empties its storage, the next change saves the castle and logbook again" {
  tab = open_castle()
  tab.click(piece("Sandbag of 3"))
  tab.click("Balance")
  tab.store(:local, "voyage", none, is_heard: false)
  tab.click(piece("Sandbag of 6"))
  tab.reload()
  expect gauges(tab)[0] == "52 stone" and tab.is_visible("1 of 6 visited")
}

test "the deepest castle is drawn, balanced and saved in the browser too" {
  set_time_limit(120s)
  var tree = `"bare"`
  for id, tower in ["keep", "gatehouse", "hall", "chapel", "observatory", "belfry", "turret"] {
    tree = `{"tower":` + "[{id},\"{tower}\",{tree}]" + `}`
  }

  for id in 7..48 {
    tree = `{"arm":` + "[{id}," + `{"left":1,"right":1},` + tree + `,"bare"]}`
  }

  tab = open_castle()
  tab.store(:local, "voyage", `{"tree":` + tree + `,"visited":["moon"]}`)
  tab.reload()
  expect headline(tab) == "41 arms tilt."
  tab.click("Balance")
  tab.reload()
  expect headline(tab) == "41 arms can’t be leveled." and tab.count(css(".label.marked")) == 41
}

test "two tabs share one castle, and neither can undo the other's work" {
  (first, second) = (open_castle(), open_castle())
  first.click(piece("Sandbag of 3"))
  second.click(piece("Sandbag of 6"))
  expect gauges(first)[0] == "52 stone" and gauges(second)[0] == "52 stone"
  expect first.is_disabled("Undo") and second.is_enabled("Undo")
}

// What another tab might have saved.
fn cascade_at_the_moon() -> Text {
  to_text(Voyage { tree: Castle.cascade.mobile().root, visited: [:moon] })
}

test "a tab that slept through another's work doesn't erase it" {
  tab = open_castle()
  tab.store(:local, "voyage", cascade_at_the_moon(), is_heard: false)
  tab.click("Balance")
  tab.reload()
  expect loads(tab) == cascade_loads and tab.is_visible("1 of 6 visited")
}

test "whatever is done in a tab that has fallen behind, it catches up instead, and says so" {
  set_time_limit(120s)
  step = each(
    "cut",
    "add",
    "halve",
    "move",
    "swap",
    "slide",
    "Remove",
    "Balance",
    "Undo",
    "Redo",
    "start over",
  )
  tab = open_castle()
  take_step(tab, "leave an end bare")
  tab.click(if step == "Redo" { "Undo" } else { "Balance" })
  tab.store(:local, "voyage", cascade_at_the_moon(), is_heard: false)
  take_step(tab, step)
  expect tab.stored(:local, "voyage") == cascade_at_the_moon()
  expect loads(tab) == cascade_loads and tab.is_visible("1 of 6 visited")
  expect tab.is_disabled("Undo") and tab.is_disabled("Redo")
  expect tab.is_visible("Another tab had changed the castle. This is how it hangs now.")
}

test "a halving that gives way to another tab's castle chooses nothing in it" {
  tab = open_castle()
  tab.click(piece("Sandbag of 3"))
  tab.store(:local, "voyage", cascade_at_the_moon(), is_heard: false)
  take_step(tab, "halve")
  expect loads(tab) == cascade_loads and card(tab) == "At the top: Arm 1"
}

test "a tab that couldn't save doesn't erase what another has saved since" {
  set_time_limit(120s)
  (first, second) = (open_castle(), open_castle())
  first.set_storage_full(true)
  first.click(piece("Sandbag of 1"))
  first.set_storage_full(false)
  second.click(piece("Sandbag of 3"))
  second.click("Balance")
  first.click(piece("Sandbag of 6"))
  second.reload()
  expect headline(second) == "Moored at the monastery." and second.is_visible("1 of 6 visited")
  expect first.has_text(css("body"), "Your changes couldn't be saved on this device.")
}

test "a Balance that changes nothing in one tab leaves the other's Undo" {
  set_time_limit(120s)
  (first, second) = (open_castle(), open_castle())
  first.click(piece("Sandbag of 3"))
  first.click("Balance")
  helpers.add_sandbag(first, 6)
  first.click("Balance")
  second.click("Balance")
  expect first.is_visible("2 of 6 visited") and first.is_enabled("Undo")
}

test "saved text that can't be read gives a new castle" {
  tab = open_castle()
  tab.click(piece("Sandbag of 3"))
  tab.store(:local, "voyage", `{"tree": {"sandbag": [0, 99]}}`)
  tab.reload()
  expect gauges(tab) == ["61 stone", "900 m"]
}

test "a saved castle that lacks a tower isn't erased by the next change" {
  damaged = cascade_at_the_moon().replace("keep", "turret")
  tab = open_castle()
  tab.store(:local, "voyage", damaged)
  tab.reload()
  tab.click(piece("Sandbag of 3"))
  expect tab.stored(:local, "voyage.unread") == damaged
}

test "a saved castle that can't be read doesn't take the logbook with it" {
  tab = open_castle()
  tab.store(:local, "voyage", cascade_at_the_moon().replace("keep", "dungeon"))
  tab.reload()
  expect tab.is_visible("1 of 6 visited")
}

test "however a save is damaged, the person is told, and its text and its stamps are kept" {
  set_time_limit(120s)
  (sound, unsound) = each(
    ("keep", "turret"),
    ("keep", "dungeon"),
    ("[2,6]", "[1,6]"),
    ("[2,6]", "[2,10]"),
    (`"left":45`, `"left":0`),
    (`"moon"`, `"mars","moon"`),
  )
  damaged = cascade_at_the_moon().replace(sound, unsound)
  tab = open_castle()
  tab.store(:local, "voyage", damaged)
  for _ in ["as it's heard of", "after a reload"] {
    expect tab.is_visible("Your saved castle couldn’t be read, so this is a new one.")
    expect loads(tab)[1] == "24" and tab.is_visible("1 of 6 visited")
    tab.reload()
  }

  tab.click(piece("Sandbag of 3"))
  tab.reload()
  expect gauges(tab)[0] == "58 stone" and tab.is_visible("1 of 6 visited")
  expect tab.stored(:local, "voyage.unread") == damaged and tab.count(css(".toast")) == 0
}
