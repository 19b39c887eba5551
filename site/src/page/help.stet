// The keyboard's shortcuts, and a sheet that explains them and the garden.
import widgets/dialog
import widgets/shortcuts { Command }
import ../controls { Speed, Tool }
import ./session

type Action =
  | pick_up(Tool)
  | set_speed(Speed)
  | toggle_pause
  | toggle_lens
  | open_notebook
  | open_help

live commands = Tool.all.map(tool => command(:pick_up(tool), tool.label, "{Int(tool) + 1}")) + [
  command(:toggle_pause, "Pause or go on", "p"),
  command(:set_speed(:fastest), "Hurry", "f"),
  command(:toggle_lens, "Root's view", "v"),
  command(:open_notebook, "Notebook", "n"),
  command(:open_help, "Help", "?"),
]

pub const keys_in_picture = "The arrow keys move the tool, faster with Shift. Hold Space to use it."

pub var is_open = false
var listener = shortcuts.Listener()

fn command(id: Action, label: Str, keys: Str) -> Command<Action> { Command { id, label, keys } }

pub fn open() { @is_open = true }

pub fn hear(event: KeyEvent) {
  match @listener.press(event, @commands) else return {
    :pick_up(tool) => session.pick_up(tool)
    :set_speed(speed) => session.set_speed(speed)
    :toggle_pause => session.toggle_pause()
    :toggle_lens => session.toggle_lens()
    :open_notebook => session.show_notebook(true)
    :open_help => open()
  }
}

pub view Help() {
  <dialog.Dialog class="help" aria-label="How it works" on.close={@is_open = false}>
    <h2 tabindex="-1" autofocus>"How it works"</h2>
    <p>
      "Gravity pulls water down, and dry soil pulls it every way. Fine soil pulls hardest, so loam "
      "won't let go of its water to the gravel below until it's almost full. Roots need air as well "
      "as water, and they drown in soil that looks blue."
    </p>
    <p>
      "Each planter has a third of the barrel, and the same ration. The can gives three days' worth "
      "at once, the drip never stops, and the pot is topped up each morning with what it has room for. "
      "Change anything you like, and replant to give your arrangement a whole season."
    </p>
    <p>"Without a mouse, press Tab until you reach the picture. {keys_in_picture}"</p>
    <shortcuts.Sheet class="keys" commands={@commands}/>
    <footer><button on.click={@is_open = false}>"Close"</button></footer>
  </dialog.Dialog>
}
