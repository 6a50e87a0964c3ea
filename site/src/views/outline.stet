// The mobile as a nested list, which is also the way to reach a piece by the keyboard.
import extra/tree_view
import ../geometry/plan { Part }
import ../rules/branch { Id }
import ../state/castle
import ../state/commands
import ../words { name_of, state_of }

pub view Outline() {
  live chosen_row = castle.chosen.map(id => "{id}")

  <section aria-label="Rigging">
    <h2>"Rigging " <small>"in stone"</small></h2>
    <tree_view.Tree
      class="rows"
      label="Pieces"
      items={items_under(castle.parts, none)}
      selected={@chosen_row}
      selects_branches={true}
      on.select={castle.select(value.to_int() else panic("a row's id is its piece's"))}
      on.keydown={commands.press_in_list(event)}
    />
  </section>
}

fn items_under(parts: [Part], parent: Id?) -> List<tree_view.Item> {
  parts.filter(part => part.hook.owner() == parent).map(part => tree_view.Item {
    id: "{part.id}",
    label: name_of(parts, part.id),
    detail: detail_of(part),
    children: items_under(parts, part.id),
    starts_open: true,
  })
}

fn detail_of(part: Part) -> Text {
  lever = part.lever else return "{part.kind.weight()}"
  if lever.is_level() { "carries {part.load}" } else { "{part.load}, {state_of(lever)}" }
}
