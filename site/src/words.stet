// What the page calls things.
import ./geometry/plan { Part }
import ./rules/branch { Id }

// Arms are numbered in the order that they're listed, from the top.
pub fn name_of(parts: [Part], id: Id) -> Text {
  at = parts.find_where(part => part.id == id) else panic("only a hanging piece is named")
  match parts[at].kind {
    :sandbag(weight) => "Sandbag of {weight}"
    :tower(tower) => tower.title
    :arm => "Arm {parts[..at].count(part => part.kind == :arm) + 1}"
  }
}
