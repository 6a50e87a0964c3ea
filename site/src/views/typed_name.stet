// Finds a row of the Rigging list by the name that's being typed.
import text_search
import widgets/list_keys { Typeahead }

pub type TypedName { letters: Typeahead }

pub fn TypedName.new() -> TypedName { TypedName { letters: Typeahead() } }

pub fn TypedName.is_continued_by(self, event: KeyEvent) -> Bool {
  can_be_in_name(event) and @letters.is_going_on(event.time_stamp)
}

// Returns false if the key neither begins a name nor goes on with one.
pub fn TypedName.add(edit self, event: KeyEvent) -> Bool {
  can_be_in_name(event) and @letters.add(event.key, event.time_stamp)
}

pub fn TypedName.end(edit self) { @letters = Typeahead() }

// Searches down from the current row, and then from the top. A whole name comes before the longer
// ones that begin with it, so "Arm 1" isn't Arm 10.
pub fn TypedName.find_in(self, labels: [Text], current: Size?) -> Size? {
  start = current else 0
  for step in 0..labels.size {
    at = (start + step) % labels.size
    if text_search.fold(labels[at]) == @letters.prefix() { return at }
  }

  @letters.item_named(current, labels.size, at => labels[at])
}

fn can_be_in_name(event: KeyEvent) -> Bool {
  event.key.char_count() == 1
    and event.key is not ("?" | "[" | "]")
    and not (event.ctrl or event.meta or event.alt)
}
