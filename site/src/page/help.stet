// The keyboard's shortcuts, and a sheet that explains them and the garden.
import widgets/dialog
import widgets/shortcuts { Command }
import ../controls { Speed, Tool }
import ./session

type Action =
  | pick_up(Tool)
  | set_speed(Speed)
  | toggle_layering
  | undo
  | redo
  | toggle_pause
  | toggle_lens
  | open_notebook
  | open_help

live commands = Tool.all.map(tool => command(:pick_up(tool), tool.label, "{Int(tool) + 1}")) + [
  command(:toggle_layering, "Layer on or off", "l"),
  command(:undo, "Undo", "mod+z"),
  command(:redo, "Redo", "mod+shift+z"),
  command(:toggle_pause, "Pause or go on", "p"),
  command(:set_speed(:fastest), "Hurry", "f"),
  command(:toggle_lens, "Root's view", "v"),
  command(:open_notebook, "Notebook", "n"),
  command(:open_help, "Help", "?"),
]

pub const keys_in_picture = "The arrow keys move the tool, faster with Shift. Hold Space to use it."

// A menu takes letters for part of one name until they stop for this many milliseconds.
const typing_gap = 1000.0

pub var is_open = false
var listener = shortcuts.Listener()

// When the latest letter of an option's name was typed in a menu.
var typed_at: F64? = none

fn command(id: Action, label: Str, keys: Str) -> Command<Action> { Command { id, label, keys } }

pub fn open() { @is_open = true }

pub fn end_typing() { @typed_at = none }

// The listener would leave a menu all of its keys, as it does a text field, but a menu keeps the
// focus after a choice. So it's left only the rest of a name that's being typed, like the P of
// "Drip". No option's name starts with a shortcut, and the page has no other fields to type in.
fn action_for(event: KeyEvent) -> Action? {
  is_typing =
    event.in_text_field and @typed_at is some(time) and event.time_stamp - time < typing_gap
  found = @listener.press(KeyEvent { ..event, in_text_field: is_typing }, @commands)
  if event.in_text_field and found is none and event.key.char_count() == 1 {
    @typed_at = event.time_stamp
  }

  found
}

pub fn hear(event: KeyEvent) {
  // Escape isn't one of the commands, since menus and tooltips need it too.
  if event.key == "Escape" { session.send(:drop_layer) }
  match action_for(event) else return {
    :pick_up(tool) => session.pick_up(tool)
    :set_speed(speed) => session.set_speed(speed)
    :toggle_layering => session.toggle_layering()
    :undo => session.send(:undo)
    :redo => session.send(:redo)
    :toggle_pause => session.toggle_pause()
    :toggle_lens => session.toggle_lens()
    :open_notebook => session.show_notebook(true)
    :open_help => open()
  }
}

pub view Help() {
  <dialog.Dialog class="help" aria-label="How it works" on.close={@is_open = false}>
    <h2 tabindex="-1" autofocus>"How it works"</h2>
    <p>
      "Gravity pulls water down, and dry soil pulls it every way. Fine soil pulls hardest, so loam "
      "won't let go of its water to the gravel below until it's almost full. Roots need air as well "
      "as water, and they drown in soil that looks blue."
    </p>
    <p>
      "Each planter has a third of the barrel, and the same ration. The can gives three days' worth "
      "at once, the drip never stops, and the pot is topped up each morning with what it has room for. "
      "Change anything you like, and replant to give your arrangement a whole season."
    </p>
    <p>
      "With “Reuse” on, a planter's bowl is emptied into its own share of the barrel at 07:00 each "
      "morning, so the same ration goes on for longer."
    </p>
    <p>
      "“Look” changes nothing: rest a finger on the soil to read its wetness and suction, or swipe to "
      "scroll the page."
    </p>
    <h3>"Trials of your own"</h3>
    <p>
      <strong>"Layers. "</strong>
      "With Layer on, the four soils lay level layers. Press at one depth and release at another, and "
      "all between takes that soil, from wall to wall. Escape, or going back to the first depth, lays "
      "nothing."
    </p>
    <p>
      <strong>"Copies. "</strong>
      "A planter's arrangement is its soils, its watering, Reuse, and the places of its dripper and pot. "
      "“Copy from” on its card gives it another planter's, and “Copy to” in the notebook gives it any "
      "row's. The ration isn't copied."
    </p>
    <p>
      <strong>"Undo and Redo "</strong>
      "step through your changes of arrangement, until you choose an experiment or reload. Neither they "
      "nor a copy can put back water, plants or time."
    </p>
    <p>
      <strong>"The notebook "</strong>
      "keeps the arrangement and the ration that each plant last lived with. A row is marked “Changed” "
      "if its plant lived on after you rearranged its planter or poured on it, or had two rations. It's "
      "“Unfinished” if its plant hadn't died. For a row that can be repeated exactly, set up your "
      "planters and the ration, replant, and leave them alone."
    </p>
    <p>
      <strong>"Saving. "</strong>
      "This browser keeps your experiment, planters, ration and notebook, and reopens on a fresh "
      "season. A season is kept when its last plant dies, or when you start another after a day or "
      "more. “Empty the notebook” removes the earlier ones."
    </p>
    <h3>"Keys"</h3>
    <p>
      "Without a mouse, press Tab until you reach the picture. {keys_in_picture} For a layer, hold "
      "Space while you move up or down."
    </p>
    <shortcuts.Sheet class="keys" commands={@commands}/>
    <footer><button on.click={@is_open = false}>"Close"</button></footer>
  </dialog.Dialog>
}
