// The page: a bar of controls, the picture, and a card for the barrel and for each planter.
import browser
import widgets/tooltips
import ./page/bar { Bar }
import ./page/cards { Cards }
import ./page/session

view Page() {
  <main class="light">
    <Bar/>
    <div class="stage">
      <canvas
        role="img"
        aria-label="A rain barrel and three glass planters, in which water spreads through layers of soil."
        on.mount={session.draw_on(element)}
      ></canvas>
      <hgroup>
        <h1>"Where the Watering Goes"</h1>
        <p>{session.experiment.question}</p>
      </hgroup>
      if session.has_gpu == false {
        <p class="alert">"This page needs WebGPU to draw the garden."</p>
      }
    </div>
    if session.latest is some(report) { <Cards report={report}/> }
    <tooltips.Tooltips/>
  </main>
}
