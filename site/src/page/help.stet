// A sheet that explains the garden and lists the keys.
import widgets/dialog
import widgets/shortcuts
import ./keyboard

pub const keys_in_picture = "The arrow keys move the tool, faster with Shift. Hold Space to use it."

pub var is_open = false

pub fn open() { @is_open = true }

pub view Help() {
  <dialog.Dialog class="help" aria-label="How it works" on.close={@is_open = false}>
    <h2 tabindex="-1" autofocus>"How it works"</h2>
    <p>
      "Gravity pulls water down, and dry soil pulls it every way. Fine soil pulls hardest, so loam "
      "won't let go of its water to the gravel below until it's almost full. Roots need air as well "
      "as water, and they drown in soil that looks blue."
    </p>
    <p>
      "Each planter has a third of the barrel, and the same ration. The can gives three days' worth "
      "at once, the drip never stops, and the pot is topped up each morning with what it has room for. "
      "Change anything you like, and replant to give your arrangement a whole season."
    </p>
    <p>
      "With “Reuse” on, a planter's bowl is emptied into its own share of the barrel at 07:00 each "
      "morning, so the same ration goes on for longer."
    </p>
    <p>
      "“Look” changes nothing: rest a finger on the soil to read its wetness and suction, or swipe to "
      "scroll the page."
    </p>
    <h3>"Trials of your own"</h3>
    <p>
      <strong>"Layers. "</strong>
      "With Layer on, the four soils lay level layers. Press at one depth and release at another, and "
      "all between takes that soil, from wall to wall. Escape, or going back to the first depth, lays "
      "nothing."
    </p>
    <p>
      <strong>"Copies. "</strong>
      "A planter's arrangement is its soils, its watering, Reuse, and the places of its dripper and pot. "
      "“Copy from” on its card gives it another planter's, and “Copy to” in the notebook gives it any "
      "row's. The ration isn't copied."
    </p>
    <p>
      <strong>"Undo and Redo "</strong>
      "step through your changes of arrangement, until you choose an experiment or reload. Neither they "
      "nor a copy can put back water, plants or time."
    </p>
    <p>
      <strong>"The notebook "</strong>
      "keeps the arrangement and the ration that each plant last lived with. A row is marked “Changed” "
      "if its plant lived on after you rearranged its planter or poured on it, or had two rations. It's "
      "“Unfinished” if its plant hadn't died. For a row that can be repeated exactly, set up your "
      "planters and the ration, replant, and leave them alone."
    </p>
    <p>
      <strong>"Saving. "</strong>
      "This browser keeps your experiment, planters, ration and notebook, and reopens on a fresh "
      "season. A season is kept when its last plant dies, or when you start another after a day or "
      "more. “Empty the notebook” removes the earlier ones."
    </p>
    <h3>"Keys"</h3>
    <p>
      "Without a mouse, press Tab until you reach the picture. {keys_in_picture} For a layer, hold "
      "Space while you move up or down."
    </p>
    <shortcuts.Sheet class="keys" commands={keyboard.commands}/>
    <footer><button on.click={@is_open = false}>"Close"</button></footer>
  </dialog.Dialog>
}
