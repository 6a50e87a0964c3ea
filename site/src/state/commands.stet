// The keyboard shortcuts.
import widgets/list_keys { Typeahead }
import widgets/menus
import widgets/shortcuts { Command, Listener }
import ./castle
import ./scene

pub type Action = balance | blow | cut | undo | redo | help

pub const list = [
  Command { id: Action.balance, label: "Balance", keys: "b" },
  Command { id: Action.blow, label: "Blow a gust", keys: "g" },
  Command { id: Action.cut, label: "Cut the chosen sandbag", keys: "delete" },
  Command { id: Action.undo, label: "Undo", keys: "mod+z" },
  Command { id: Action.redo, label: "Redo", keys: "mod+shift+z" },
  Command { id: Action.help, label: "Show this help", keys: "?" },
]

pub var shows_help = false
var listener = Listener()
var typed_name = Typeahead()

pub fn show_help(is_shown: Bool) { @shows_help = is_shown }

// The page calls this for every key that reaches it. A list that finds its rows by typing keeps the
// letters from the page, so it has to call this too.
pub fn press(event: KeyEvent) {
  pressed = @listener.press(event, list) else return
  event.stop_propagation()
  @typed_name = Typeahead()

  // The same letter may have opened the list of hooks.
  menus.close_menu()
  match pressed {
    :balance => castle.balance()
    :blow => scene.gust()
    :cut => castle.cut(castle.on_card.id)
    :undo => castle.step_back()
    :redo => castle.step_forward()
    :help => show_help(true)
  }
}

// The Rigging list calls this instead, since a letter in the middle of a name isn't a shortcut.
pub fn press_in_list(event: KeyEvent) {
  is_in_name = @typed_name.is_going_on(event.time_stamp)
  is_typed = not (event.ctrl or event.meta or event.key == "?")
    and @typed_name.add(event.key, event.time_stamp)
  if not is_typed { @typed_name = Typeahead() }
  if not (is_typed and is_in_name) { press(event) }
}
