// The shortcuts that work all over the page. The keys that move the tool are in picture.stet.
import widgets/shortcuts { Command }
import ../controls { Speed, Tool }
import ./help
import ./session

pub type Action =
  | pick_up(Tool)
  | set_speed(Speed)
  | toggle_layering
  | undo
  | redo
  | toggle_pause
  | toggle_lens
  | open_notebook
  | open_help

pub live commands = Tool.all.map(tool => command(:pick_up(tool), tool.label, "{Int(tool) + 1}")) + [
  command(:toggle_layering, "Layer on or off", "l"),
  command(:undo, "Undo", "mod+z"),
  command(:redo, "Redo", "mod+shift+z"),
  command(:toggle_pause, "Pause or go on", "p"),
  command(:set_speed(:fastest), "Hurry", "f"),
  command(:toggle_lens, "Root's view", "v"),
  command(:open_notebook, "Notebook", "n"),
  command(:open_help, "Help", "?"),
]

// A menu takes letters for part of one name until they stop for this many milliseconds.
const typing_gap = 1000.0

var listener = shortcuts.Listener()

// When the latest letter of an option's name was typed in a menu.
var typed_at: F64? = none

fn command(id: Action, label: Str, keys: Str) -> Command<Action> { Command { id, label, keys } }

pub fn end_typing() { @typed_at = none }

// The listener would leave a menu all of its keys, as it does a text field, but a menu keeps the
// focus after a choice. So it's left only the rest of a name that's being typed, like the P of
// "Drip". No option's name starts with a shortcut, and the page has no other fields to type in.
fn action_for(event: KeyEvent) -> Action? {
  is_typing =
    event.in_text_field and @typed_at is some(time) and event.time_stamp - time < typing_gap
  found = @listener.press(KeyEvent { ..event, in_text_field: is_typing }, @commands)
  if event.in_text_field and found is none and event.key.char_count() == 1 {
    @typed_at = event.time_stamp
  }

  found
}

pub fn hear(event: KeyEvent) {
  // Escape isn't one of the commands, since menus and tooltips need it too.
  if event.key == "Escape" { session.send_gesture(:drop_layer) }
  match action_for(event) else return {
    :pick_up(tool) => session.pick_up(tool)
    :set_speed(speed) => session.set_speed(speed)
    :toggle_layering => session.toggle_layering()
    :undo => session.send(:undo)
    :redo => session.send(:redo)
    :toggle_pause => session.toggle_pause()
    :toggle_lens => session.toggle_lens()
    :open_notebook => session.show_notebook(true)
    :open_help => help.open()
  }
}
