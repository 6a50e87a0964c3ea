import test_tabs { css, role }
import ../helpers { open_castle }

with test_tabs

test "the help opens and closes" {
  tab = open_castle()
  tab.click("How it works")
  expect tab.count(role(:dialog)) == 1
  expect tab.has_text(
    role(:dialog),
    "Belfry, the Gatehouse and the Great hall are found with a capital",
  )
  expect tab.bounding_box(css("dialog h2")).y > tab.bounding_box(role(:dialog)).y
  for words in [
    "pour it into two",
    "The arm that it leaves goes",
    "the two exchange hooks",
    "from notch to notch",
  ] {
    expect tab.has_text(role(:dialog), words)
  }

  tab.click("Back to the sky")
  expect tab.count(role(:dialog)) == 0
}
