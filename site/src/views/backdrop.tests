import test_tabs { css, wait }
import ../helpers { numbers, open_castle, piece }

test "the mountains sink and the stars come out as the castle climbs" with test_tabs {
  set_time_limit(120s)
  tab = open_castle()
  before = numbers(tab, ".range:last-child", "transform")[1]
  expect numbers(tab, ".stars", "opacity") == [0.0]
  for weight in 1..=6 { tab.click(piece("Sandbag of {weight}")) }
  wait(8s)
  expect numbers(tab, ".range:last-child", "transform")[1] > before + 300.0
  expect numbers(tab, ".stars", "opacity")[0] > 0.99

  // At 3,000 m the moon has come down beside the castle.
  expect 0.0 < tab.bounding_box(css(".moon")).y < tab.bounding_box(piece("Keep")).y
}
