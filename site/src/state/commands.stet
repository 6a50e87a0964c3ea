// The keyboard shortcuts.
import widgets/menus
import widgets/shortcuts { Command, Listener }
import ./castle
import ./scene

pub type Action = balance | blow | cut | slide_left | slide_right | undo | redo | help

pub const list = [
  Command { id: Action.balance, label: "Balance", keys: "b" },
  Command { id: Action.blow, label: "Blow a gust", keys: "g" },
  Command { id: Action.cut, label: "Cut the chosen sandbag", keys: "delete" },
  Command { id: Action.slide_left, label: "Slide the chosen arm’s pivot left", keys: "[" },
  Command { id: Action.slide_right, label: "Slide it right", keys: "]" },
  Command { id: Action.undo, label: "Undo", keys: "mod+z" },
  Command { id: Action.redo, label: "Redo", keys: "mod+shift+z" },
  Command { id: Action.help, label: "Show this help", keys: "?" },
]

pub var shows_help = false
var listener = Listener()

pub fn show_help(is_shown: Bool) { @shows_help = is_shown }

// The page calls this for every key that reaches it. A list that finds its rows by typing keeps the
// letters from the page, so it has to call this too. Returns whether the key was a shortcut.
pub fn press(event: KeyEvent) -> Bool {
  // Many keyboards type a bracket with Option or AltGr, which can arrive as Ctrl and Alt.
  is_typed_with_alt = event.alt and event.key is "[" | "]"
  key = if is_typed_with_alt { KeyEvent { ..event, alt: false, ctrl: false } } else { event }
  pressed = @listener.press(key, list) else return false
  event.stop_propagation()

  // The same letter may have opened the list of hooks.
  menus.close_menu()
  match pressed {
    :balance => castle.balance()
    :blow => scene.gust()
    :cut => castle.cut_chosen()
    :slide_left => castle.slide_chosen(:left)
    :slide_right => castle.slide_chosen(:right)
    :undo => castle.step_back()
    :redo => castle.step_forward()
    :help => show_help(true)
  }

  true
}
