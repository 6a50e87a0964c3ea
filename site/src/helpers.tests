// Ways for the page tests to open the page, act on it and read it back.
import test_tabs { BoundingBox, BrowserTab, css, open_blank_tab, open_tab, role }
import ./rules/mobile { Mobile }
import ./rules/voyage { Voyage, to_text }

pub const picture = css(".mobile")
pub const rigging = css("[role=tree]")

// What `loads` reads on these two starting castles.
pub const chandelier_loads: List<Text> = ["61", "24", "16", "37", "14", "23"]
pub const cascade_loads: List<Text> = ["61", "45", "32", "21", "14", "6"]

// The springs' longest step is a twentieth of a second, so more frames would only be slower.
pub fn open_castle() -> BrowserTab {
  tab = open_tab("/")
  tab.set_frame_rate(20)
  tab
}

// With a touch screen, the page's buttons are taller.
pub fn open_on_phone(width: Int = 390) -> BrowserTab {
  tab = open_blank_tab()
  tab.add_touch_screen()
  tab.resize(width, 844)
  tab.visit("/")
  tab.set_frame_rate(20)
  tab
}

// There's no breeze, so the pieces stay where they are.
pub fn open_with_reduced_motion() -> BrowserTab {
  tab = open_castle()
  tab.set_reduced_motion(true)
  tab.reload()
  tab
}

// The page takes this for another tab's save, and shows that castle.
pub fn store_castle(tab: BrowserTab, mobile: Mobile) {
  tab.store(:local, "voyage", to_text(Voyage { tree: mobile.root }))
}

pub fn piece(name: Str) -> Text { css("[data-name='{name}'] .body") }

pub fn choose(tab: BrowserTab, name: Str) { tab.click(css("[role=treeitem] span", text: name)) }

// Types wherever the focus is, with Shift for a capital.
pub fn type_name(tab: BrowserTab, name: Str) {
  for letter in name.chars {
    key = "{letter}".lower_ascii()
    tab.press(
      if letter == ' ' { "space" } else if letter is 'A'..='Z' { "shift+{key}" } else { key }
    )
  }
}

// The card's heading.
pub fn card(tab: BrowserTab) -> Text {
  [heading] = tab.texts(css("#card h3")) else panic("the page should have one card")
  heading
}

// The whole text of each row that the Rigging list marks as chosen.
pub fn chosen_rows(tab: BrowserTab) -> List<Text> {
  tab.texts(css("[role=treeitem][aria-selected=true]"))
}

// The whole text of the row that the list's keys are on.
pub fn highlighted_row(tab: BrowserTab) -> Text {
  id = tab.attribute(rigging, "aria-activedescendant") else panic("no row is highlighted")
  tab.texts(css("#{id}"))[0]
}

// The card, the picture and both of the list's marks agree on this piece.
pub fn expect_chosen(tab: BrowserTab, name: Str) {
  expect card(tab) == name and tab.attribute(css(".piece.chosen"), "data-name") == name
  expect highlighted_row(tab).starts_with(name) and chosen_rows(tab) == [highlighted_row(tab)]
}

pub fn hang(tab: BrowserTab, name: Str, hook: Str) {
  choose(tab, name)
  tab.click(css("#hook"))
  tab.click(role(:option, hook))
}

// Swaps the card's piece with this one.
pub fn swap_with(tab: BrowserTab, name: Str) {
  tab.click("Swap with")
  item = tab.texts(role(:menuitem)).first_where(text => text.starts_with("{name} "))
  tab.click(role(:menuitem, item else panic("{name} isn't offered")))
}

pub fn add_sandbag(tab: BrowserTab, weight: Int) {
  tab.click("Sandbag")
  tab.click(role(:menuitem, "{weight} stone"))
}

// This reaches a sandbag even if another piece hides it in the picture.
pub fn cut_by_card(tab: BrowserTab, name: Str) {
  choose(tab, name)
  tab.click("Cut")
}

pub fn halve(tab: BrowserTab, name: Str) {
  choose(tab, name)
  tab.click("Halve")
}

pub fn start_over(tab: BrowserTab, castle: Str) {
  tab.click("Start over")
  tab.click(css("b", text: castle))
}

pub fn card_sums(tab: BrowserTab) -> Text { tab.texts(css(".sums b")).join(" ") }

pub fn loads(tab: BrowserTab) -> List<Text> {
  List.filled_by(tab.count(css(".arm")), i => tab.texts(css("[data-name='Arm {i + 1}'] .load"))[0])
}

pub fn gauges(tab: BrowserTab) -> List<Text> { tab.texts(css("header dd")) }

pub fn headline(tab: BrowserTab) -> Text { tab.texts(css("#status strong"))[0] }

// The numbers in an attribute, such as a path's.
pub fn numbers(tab: BrowserTab, selector: Str, attribute: Str) -> List<F64> {
  var text = tab.attribute(css(selector), attribute) else panic("{selector} has no {attribute}")
  for letter in ["M", "L", "Q", "(", ")"] { text = text.replace(letter, " ") }
  text.words().list().filter_map(word => word.to_float())
}

// How much lower an arm's right end is drawn than its left.
pub fn slope(tab: BrowserTab, arm: Str) -> F64 {
  curve = numbers(tab, "[data-name='{arm}'] .wire.core", "d")
  curve[5] - curve[1]
}

// How far along its wire an arm's pivot is drawn, from 0 to 1.
pub fn pivot_share(tab: BrowserTab, arm: Str) -> F64 {
  curve = numbers(tab, "[data-name='{arm}'] .wire.core", "d")
  (position(tab, arm).0 - curve[0]) / (curve[4] - curve[0])
}

// Where the top of a piece is drawn.
pub fn position(tab: BrowserTab, name: Str) -> (F64, F64) {
  place = numbers(tab, "[data-name='{name}'] .body", "transform")
  (place[0], place[1])
}

// A place in the window, in pixels.
pub type Pixel = (F64, F64)

pub fn middle(box: BoundingBox) -> Pixel { (box.x + box.width / 2.0, box.y + box.height / 2.0) }

pub fn number_on(tab: BrowserTab, name: Str) -> Pixel {
  middle(tab.bounding_box(css("[data-name='{name}'] text")))
}

pub type Pointer = mouse | finger

pub fn open_for(pointer: Pointer) -> BrowserTab {
  if pointer == :finger { open_on_phone() } else { open_castle() }
}

// Clicks or taps whatever is at this place.
pub fn click_at(tab: BrowserTab, at: Pixel, pointer: Pointer = :mouse) {
  page = tab.bounding_box(css("html"))
  (x, y) = (at.0 - page.x, at.1 - page.y)
  if pointer == :finger {
    tab.finger_down(css("html"), x, y)
    tab.finger_up()
  } else {
    tab.point_at(css("html"), x, y)
    tab.pointer_down()
    tab.pointer_up()
  }
}
