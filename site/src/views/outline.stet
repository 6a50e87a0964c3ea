// The mobile as a nested list, which is also the way to reach a piece by the keyboard.
import page
import text_search
import vectors { vec2 }
import extra/tree_view
import extra/viewers/trees
import widgets/list_keys { Typeahead }
import ../geometry/plan { Part, Point, origin }
import ../rules/branch { Id }
import ../state/castle
import ../state/commands
import ../words { name_of, state_of }

// A row that was clicked or tapped, and how far the list was scrolled then.
data PressedRow { row: Text, scroll: Point }

pub view Outline() {
  var typed_name = Typeahead()

  // A key that can go no further still scrolls the list back to its highlight.
  var presses = 0

  // The list keeps still until the keys, another choice or a change moves it.
  var held: PressedRow? = none
  live held_scroll = @held?.scroll else origin
  live content = trees.from_items(items_under(castle.parts, none))
  live chosen_row = castle.chosen.map(id => "{id}")
  live tree = tree_view.tree(
    @content,
    selected: @chosen_row,
    selects_branches: true,
    on.select: choose_row(value),
  )

  live highlighted_row = @tree.row(@tree.shown.current).id

  // So Delete can't cut one row while the keys are on another. Every page test checks this.
  tested claim @chosen_row is none or @chosen_row == @highlighted_row

  task follow_the_highlight {
    restart on @highlighted_row, @tree.shown.current_row(), @presses

    if @held?.row != @highlighted_row { @held = none }
    await next_draw()
    if @held is none { reveal_row_in(@tree.id, @tree.row_id(@tree.shown.current)) }
  }

  task let_go_on_change {
    restart on castle.current, @presses

    @held = none
  }

  // A key is a shortcut, or a letter of a name, or one of the tree's own, and never two of those.
  fn press(event: KeyEvent) {
    is_in_name = can_be_in_name(event) and @typed_name.is_going_on(event.time_stamp)
    if not is_in_name and commands.press(event) {
      @typed_name = Typeahead()
    } else if can_be_in_name(event) and @typed_name.add(event.key, event.time_stamp) {
      event.prevent_default()
      event.stop_propagation()
      choose_typed_name()
    } else if event.key != "Shift" {
      @typed_name = Typeahead()
      if not @tree.press(event) { return }
      @presses += 1
      choose_row(@highlighted_row)
    }
  }

  // A whole name comes before the longer ones that begin with it.
  fn choose_typed_name() {
    rows = @tree.shown.rows.map(position => @tree.row(position))
    is_whole = rows.map(row => text_search.fold(row.label) == @typed_name.prefix())
    found = @typed_name.item_named(@tree.shown.current_row(), rows.size, i => {
      if is_whole[i] or not is_whole.has(true) { rows[i].label } else { "" }
    })

    if found is some(i) { choose_row(rows[i].id) }
  }

  // A click on a row's arrow moves the highlight too, and the tree doesn't report it.
  fn press_row(id: Str) {
    @typed_name = Typeahead()
    @held = scroll_of(@tree.id).map(scroll => PressedRow { row: id, scroll })
    choose_row(id)
  }

  <section aria-label="Rigging">
    <h2>"Rigging " <small>"in stone"</small></h2>
    // tree_view.Rows would give the tree every key, before it could be taken for a shortcut.
    <div
      id={@tree.id}
      class="rows"
      role="tree"
      tabindex="0"
      aria-label="Pieces"
      aria-activedescendant={@tree.row_id(@tree.shown.current)}
      style.--held-x="{@held_scroll.x}px"
      style.--held-y="{@held_scroll.y}px"
      on.keydown={press(event)}
    >
      // With a `row_height`, the tree would scroll the whole page to its highlight.
      for position in @tree.shown.rows {
        row = @tree.row(position)
        <tree_view.TreeRow tree={@tree} row={row} on.mousedown={press_row(row.id)}>
          <tree_view.Label row={row}/>
        </tree_view.TreeRow>
      }
    </div>
  </section>
}

// Unless the list has the focus, only its own box scrolls, so a phone keeps the picture in view.
fn reveal_row_in(list_id: Str, row_id: Str) {
  list = page.id_selector(list_id)
  if page.exists("{list}:focus") { return Window.scroll_into_view(row_id) }
  box = page.rect(list) else return
  scroll = scroll_of(list_id) else return
  row = page.rect(page.id_selector(row_id)) else return
  shown_at = max(box.y, min(row.y, box.y + box.height - row.height))
  (left, top) = (scroll.x, scroll.y + row.y - shown_at)
  Window.scroll(list_id, left.round().to_int_clamped(), top.round().to_int_clamped())
}

fn scroll_of(list_id: Str) -> Point? {
  list = page.id_selector(list_id)
  (box, first) = (try page.rect(list), try page.rect("{list} [role=treeitem]"))
  vec2(box.x - first.x, box.y - first.y)
}

fn choose_row(id: Str) {
  castle.select(id.to_int() else panic("a row's id is its piece's"))
}

fn can_be_in_name(event: KeyEvent) -> Bool {
  event.key.char_count() == 1
    and event.key is not ("?" | "[" | "]")
    and not (event.ctrl or event.meta or event.alt)
}

fn items_under(parts: [Part], parent: Id?) -> List<tree_view.Item> {
  parts.filter(part => part.hook.owner() == parent).map(part => tree_view.Item {
    id: "{part.id}",
    label: name_of(parts, part.id),
    detail: detail_of(part),
    children: items_under(parts, part.id),
    starts_open: true,
  })
}

fn detail_of(part: Part) -> Text {
  lever = part.lever else return "{part.kind.weight()}"
  if lever.is_level() { "carries {part.load}" } else { "{part.load}, {state_of(lever)}" }
}
