// The mobile as a nested list, whose rows choose its pieces. It's also the way to reach one by the
// keyboard.
import extra/tree_view
import extra/viewers/trees
import ../geometry/plan { Part }
import ../rules/branch { Id }
import ../state/castle
import ../state/commands
import ../words { name_of, state_of }
import ./list_scroll { list_scroll }
import ./typed_name { TypedName }

pub view RiggingList() {
  var typed_name = TypedName()
  live content = trees.from_items(items_under(castle.parts, none))
  live chosen_row = castle.chosen.map(id => "{id}")
  live tree = tree_view.tree(
    @content,
    selected: @chosen_row,
    selects_branches: true,
    on.select: choose_row(value),
  )

  live highlighted_row = @tree.row(@tree.shown.current).id
  live scroll = list_scroll(@tree)

  // So Delete can't cut one row while the keys are on another. Every page test checks this.
  tested claim @chosen_row is none or @chosen_row == @highlighted_row

  // A key is a shortcut, or a letter of a name, or one of the tree's own, and never two of those.
  fn press(event: KeyEvent) {
    if not @typed_name.is_continued_by(event) and commands.press(event) {
      @typed_name.end()
    } else if @typed_name.add(event) {
      event.prevent_default()
      event.stop_propagation()
      choose_typed_name()
    } else if event.key != "Shift" {
      @typed_name.end()
      if not @tree.press(event) { return }
      @scroll.show_highlight()
      choose_row(@highlighted_row)
    }
  }

  fn choose_typed_name() {
    rows = @tree.shown.rows.map(position => @tree.row(position))
    found = @typed_name.find_in(rows.map(row => row.label), @tree.shown.current_row())
    if found is some(at) { choose_row(rows[at].id) }
  }

  // A click on a row's arrow moves the highlight too, and the tree doesn't report it.
  fn press_row(id: Str) {
    @typed_name.end()
    @scroll.pin_row(id)
    choose_row(id)
  }

  <section aria-label="Rigging">
    <h2>"Rigging " <small>"in stone"</small></h2>
    // tree_view.Rows would give the tree every key, before it could be taken for a shortcut.
    <div
      id={@tree.id}
      class="rows"
      role="tree"
      tabindex="0"
      aria-label="Pieces"
      aria-activedescendant={@tree.row_id(@tree.shown.current)}
      style.--pinned-x="{@scroll.pinned_at.x}px"
      style.--pinned-y="{@scroll.pinned_at.y}px"
      on.keydown={press(event)}
    >
      // With a `row_height`, the tree would scroll the whole page to its highlight.
      for position in @tree.shown.rows {
        row = @tree.row(position)
        <tree_view.TreeRow tree={@tree} row={row} on.mousedown={press_row(row.id)}>
          <tree_view.Label row={row}/>
        </tree_view.TreeRow>
      }
    </div>
  </section>
}

fn choose_row(id: Str) {
  castle.choose(id.to_int() else panic("a row's id is its piece's"))
}

fn items_under(parts: [Part], parent: Id?) -> List<tree_view.Item> {
  parts.filter(part => part.hook.owner() == parent).map(part => tree_view.Item {
    id: "{part.id}",
    label: name_of(parts, part.id),
    detail: detail_of(part),
    children: items_under(parts, part.id),
    starts_open: true,
  })
}

fn detail_of(part: Part) -> Text {
  lever = part.lever else return "{part.kind.weight()}"
  if lever.is_level() { "carries {part.load}" } else { "{part.load}, {state_of(lever)}" }
}
