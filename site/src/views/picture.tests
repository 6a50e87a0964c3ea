import test_tabs { BrowserTab, css, wait }
import ../helpers {
  card_sums, chandelier_loads, choose, cut_by_card, gauges, hang, headline, loads, numbers,
  open_castle, piece, pivot_share, position, slope,
}

with test_tabs

test "each arm shows the sum of the weights that are drawn below it" {
  tab = open_castle()
  towers = ["Observatory", "Great hall", "Turret", "Keep", "Belfry", "Gatehouse", "Chapel"]
  expect towers.flat_map(name => tab.texts(piece(name))) == ["5", "7", "2", "10", "3", "8", "5"]
  for weight in 1..=6 {
    expect tab.texts(piece("Sandbag of {weight}")) == ["{weight}"]
  }

  expect loads(tab) == chandelier_loads
  expect gauges(tab) == ["61 stone", "900 m"]
  expect headline(tab) == "Floating level."
}

test "a marked arm is drawn with its heavy end lower, and its pivot at that end's bead" {
  set_time_limit(120s)
  tab = open_castle()
  tab.click(piece("Sandbag of 2"))
  expect pivot_share(tab, "Arm 3").is_near(1.0 / 4.0, 0.002)
  tab.click("Balance")
  wait(8s)
  expect card_sums(tab) == "12 × 1 > 2 × 5"
  expect tab.attribute(css(".label.marked"), "data-on") == "Arm 3" and slope(tab, "Arm 3") < -10.0
  for number in [1, 2, 4, 5, 6] { expect slope(tab, "Arm {number}").abs() < 0.5 }

  // The wire is arched, so its tilt moves the ends a little to one side.
  expect pivot_share(tab, "Arm 3").is_near(1.0 / 6.0, 0.02)
  bead = numbers(tab, "[data-name='Arm 3'] .wire + .bead", "transform")
  (x, y) = position(tab, "Arm 3")
  expect x.is_near(bead[0], 0.1) and y.is_near(bead[1], 0.1)
}

test "the picture names the chosen arm and each marked one, clear of the hooks and the grip" {
  set_time_limit(120s)
  tab = open_castle()
  if each(true, false) { tab.resize(360, 700) }
  choose(tab, "Keep")
  expect tab.count(css(".label")) == 0
  cut_by_card(tab, "Sandbag of 2")
  choose(tab, "Arm 3")
  expect tab.texts(css(".label text")) == ["Arm 3"]
  for _ in 0..2 { tab.click("Slide left") }
  expect tab.texts(css(".label text")) == ["Arm 3", "can’t level"]
  for name in ["Arm 3", "Arm 2"] {
    choose(tab, name)
    for _ in 0..3 {
      wait(700ms)
      for label in tab.bounding_boxes(css(".label")) {
        expect not tab.bounding_boxes(css(".eye, .grip, .medal")).any(box => box.overlaps(label))
      }
    }
  }

  expect tab.texts(css(".label text")) == ["Arm 2", "Arm 3", "can’t level"]
}

fn expect_above_the_bar(tab: BrowserTab, name: Str) {
  box = tab.bounding_box(piece(name))
  expect box.y + box.height <= tab.bounding_box(css("main footer")).y
}

test "with the towers hung one below another, the lowest sandbag stays above the bar" {
  set_time_limit(6m)
  tab = open_castle()
  towers = ["Keep", "Gatehouse", "Great hall", "Chapel", "Observatory", "Belfry", "Turret"]
  for i in 1..towers.size {
    hang(tab, towers[i], "Under the {towers[i - 1].lower_ascii()}")
  }

  tab.reload()
  wait(10s)
  for second in 10..=70 {
    expect_above_the_bar(tab, "Sandbag of 2")
    if second == 21 {
      tab.resize(390, 844)
      expect_above_the_bar(tab, "Sandbag of 2")
      tab.resize(1280, 800)
    }

    wait(1s)
  }
}
