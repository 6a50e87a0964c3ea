// Scrolls the Rigging list to its highlight, but keeps it still under a click or a tap.
import page
import vectors { vec2 }
import extra/tree_view
import ../geometry/plan { Point, origin }
import ../state/castle

// A row that was clicked or tapped, and how far the list was scrolled then.
data Pin { row: Text, scroll: Point }

pub helper list_scroll(tree: tree_view.tree) {
  // This can't be a parameter, since that would be read before the tree has any rows.
  live highlighted_row = tree.row(tree.shown.current).id

  // The list keeps still until the keys, another choice or a change moves it.
  var pin: Pin? = none

  // The list needs room to stay scrolled this far, even if a fold shortens it.
  pub live pinned_at = @pin?.scroll else origin

  pub fn pin_row(row: Str) { @pin = scroll_of(tree.id).map(scroll => Pin { row, scroll }) }

  // This is for a key, which brings the highlight back into view even if it can go no further.
  pub fn show_highlight() {
    @pin = none
    follow_the_highlight.restart()
  }

  task follow_the_highlight {
    restart on @highlighted_row, tree.shown.current_row()

    if @pin?.row != @highlighted_row { @pin = none }
    await next_draw()
    if @pin is none { reveal_row_in(tree.id, tree.row_id(tree.shown.current)) }
  }

  task unpin_on_change {
    restart on castle.current

    @pin = none
  }
}

// Unless the list has the focus, only its own box scrolls, so a phone keeps the picture in view.
fn reveal_row_in(list_id: Str, row_id: Str) {
  list = page.id_selector(list_id)
  if page.exists("{list}:focus") { return Window.scroll_into_view(row_id) }
  box = page.rect(list) else return
  scroll = scroll_of(list_id) else return
  row = page.rect(page.id_selector(row_id)) else return
  shown_at = max(box.y, min(row.y, box.y + box.height - row.height))
  (left, top) = (scroll.x, scroll.y + row.y - shown_at)
  Window.scroll(list_id, left.round().to_int_clamped(), top.round().to_int_clamped())
}

fn scroll_of(list_id: Str) -> Point? {
  list = page.id_selector(list_id)
  (box, first) = (try page.rect(list), try page.rect("{list} [role=treeitem]"))
  vec2(box.x - first.x, box.y - first.y)
}
