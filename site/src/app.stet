// The page: a bar of controls, the picture, and a card for the barrel and for each planter.
import widgets/dialog
import widgets/tooltips
import ./page/bar { Bar }
import ./page/cards { Cards }
import ./page/help { Help }
import ./page/keyboard
import ./page/notebook { Notebook }
import ./page/picture { Picture }
import ./page/saving
import ./page/session
import ./rules/bed { Bed }
import ./rules/garden { Garden }
import ./rules/plant
import ./rules/surface

// Water leaves a bed only by these four, each of which claims where it takes it from.
claim never uses Bed.lose except [Bed.drain, Bed.refill, surface.evaporate, plant.drink]

// A bowl is emptied only by a step of the clock, which claims when that is.
claim never uses Bed.empty_bowl except [Garden.step]

view Page() {
  <main class="light" on.keydown={keyboard.hear(event)} on.pointerdown={keyboard.end_typing()}>
    <saving.Failure/>
    <Bar/>
    <Picture/>
    if session.latest is some(report) {
      <Cards report={report}/>
      if session.is_notebook_open { <Notebook report={report}/> }
    }
    if help.is_open { <Help/> }
    <dialog.ConfirmDialog/>
    <tooltips.Tooltips/>
  </main>
}
