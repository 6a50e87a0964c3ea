import test_tabs { css, wait }
import ../helpers {
  add_sandbag, card, choose, expect_chosen, halve, headline, open_castle, piece, rigging,
  store_castle, type_name,
}
import ../rules/ballast { hook_for_sandbag }
import ../rules/branch { Tower }
import ../rules/castles { Castle }
import ../state/commands

with test_tabs

test "a letter that isn't a shortcut finds a piece in the list" {
  tab = open_castle()
  tab.press_in(rigging, "k")
  tab.press("enter")
  expect card(tab) == "Keep"
}

test "typing OB for the observatory doesn't balance the castle" {
  tab = open_castle()
  tab.click(piece("Sandbag of 3"))
  tab.focus(rigging)
  type_name(tab, "ob")
  tab.press("enter")
  expect card(tab) == "Observatory" and headline(tab) == "2 arms tilt."
  tab.press("b")
  expect headline(tab) == "Moored at the monastery."
}

test "typing a name finds that piece, and does nothing else" {
  set_time_limit(120s)
  tab = open_castle()
  tab.click(piece("Sandbag of 3"))
  tab.focus(rigging)
  for name in Tower.all.map(tower => "{tower.title}") + ["Arm 5", "Sandbag of 6"] {
    // Only a name that begins with a shortcut needs its capital.
    needs_capital = commands.list.any(command => name.lower_ascii().starts_with(command.keys))
    type_name(tab, if needs_capital { name } else { name.lower_ascii() })
    tab.press("enter")
    expect card(tab) == name and headline(tab) == "2 arms tilt."
    expect tab.count(css(".effect > path")) == 0
    wait(1100ms)
  }
}

test "with Shift, B and G only begin a name" {
  set_time_limit(120s)
  tab = open_castle()
  tab.click(piece("Sandbag of 3"))
  tab.focus(rigging)
  names = [("Bel", "Belfry"), ("Ga", "Gatehouse"), ("ob", "Observatory"), ("OB", "Observatory")]
  for (typed, name) in names {
    type_name(tab, typed)
    expect card(tab) == name and tab.count(css(".effect > path")) == 0
    wait(1100ms)
  }

  expect headline(tab) == "2 arms tilt." and tab.is_visible("0 of 6 visited")
}

test "typing Arm 1 chooses Arm 1, and typing on reaches Arm 10" {
  set_time_limit(120s)
  tab = open_castle()
  for _ in 0..5 { add_sandbag(tab, 1) }
  for (name, load) in [("Arm 1", 66), ("Arm 10", 23)] {
    choose(tab, "Keep")
    type_name(tab, name)
    expect card(tab) == name and tab.has_text(css("#card .hint"), "= {load} stone")
  }
}

test "in a full castle, typing any row's whole name chooses a row with just that name" {
  set_time_limit(4m)
  var mobile = Castle.chandelier.mobile()
  for i in 0..15 {
    _ = mobile.add_sandbag(i % 2 + 1, hook_for_sandbag(mobile, none))
  }

  tab = open_castle()
  store_castle(tab, mobile)
  names = tab.texts(css(".tree-label"))
  expect names.size == 48 and names.has("Arm 20")

  // The search goes on from the chosen row, so it's begun from above, between and below.
  start = each("Observatory", "Keep", "Chapel")
  for name in Set.of(names) {
    choose(tab, start)
    type_name(tab, name)
    expect card(tab) == name
  }
}

test "part of a name, or one that rows share, goes to the next row that fits" {
  set_time_limit(120s)
  tab = open_castle()
  halve(tab, "Sandbag of 4")
  for (start, typed, hook) in [
    ("Keep", "Ar", "Arm 4, right end"),
    ("Keep", "Sandbag of", "Under the belfry"),
    ("Observatory", "Sandbag of 2", "Under the turret"),
    ("Keep", "Sandbag of 2", "Arm 7, left end"),
  ] {
    choose(tab, start)
    type_name(tab, typed)
    expect tab.texts(css("#hook")) == [hook]
  }
}

test "typing doesn't find a row that's folded away, until it's unfolded" {
  tab = open_castle()
  choose(tab, "Arm 4")
  for key in ["left", "k"] {
    tab.press(key)
    expect card(tab) == "Arm 4" and tab.count(css("[role=treeitem]")) == 10
  }

  wait(2s)
  for key in ["right", "k"] { tab.press(key) }
  expect_chosen(tab, "Keep")
}
