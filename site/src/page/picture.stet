// The canvas that the garden is drawn on, and the words that lie over it.
import browser
import shading { vec2 }
import ../controls { Pointer }
import ./session

fn pointer_of(event: PointerEvent) -> Pointer {
  size = vec2(F32(max(event.width, 1.0)), F32(max(event.height, 1.0)))
  Pointer { uv: vec2(F32(event.x), F32(event.y)) / size, aspect: size.x / size.y }
}

pub view Picture() {
  <div class="stage">
    <canvas
      role="img"
      aria-label="A rain barrel and three glass planters, in which water spreads through layers of soil."
      on.mount={session.draw_on(element)}
      on.pointerdown={if event.button == 0 { session.send(:press(pointer_of(event))) }}
      on.pointermove={session.send(:move(pointer_of(event)))}
      on.pointerup={session.send(:release)}
      on.pointercancel={session.send(:leave)}
      on.pointerleave={session.send(:leave)}
    ></canvas>
    <hgroup>
      <h1>"Where the Watering Goes"</h1>
      <p>{session.experiment.question}</p>
      <p id="hint">{session.latest?.probe else session.settings.tool.hint}</p>
    </hgroup>
    if session.has_gpu == false {
      <p class="alert">"This page needs WebGPU to draw the garden."</p>
    }
  </div>
}
