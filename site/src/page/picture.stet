// The canvas that the garden is drawn on, and the words that lie over it.
import browser
import icons { Icon }
import shading { vec2 }
import ../controls { Order, Pointer }
import ../rules/garden { planter_count }
import ./session

// The pointer that's down. The gardener has one hand, so any other is ignored until it's lifted.
var held_by: Int? = none

fn is_heard(event: PointerEvent) -> Bool { (@held_by else event.id) == event.id }

fn press(event: PointerEvent) {
  if event.button != 0 or not is_heard(event) { return }
  @held_by = event.id
  session.send(:press(pointer_of(event)))
}

fn let_go(event: PointerEvent, order: Order) {
  if not is_heard(event) { return }
  @held_by = none
  session.send(order)
}

fn pointer_of(event: PointerEvent) -> Pointer {
  size = vec2(F32(max(event.width, 1.0)), F32(max(event.height, 1.0)))
  Pointer { uv: vec2(F32(event.x), F32(event.y)) / size, aspect: size.x / size.y }
}

pub view Picture() {
  <div class="stage">
    <hgroup>
      <h1>"Where the Watering Goes"</h1>
      <p>{session.experiment.question}</p>
      <p id="hint">{session.latest?.remark else session.settings.tool.hint}</p>
    </hgroup>
    <canvas
      role="img"
      aria-label="A rain barrel and three glass planters, in which water spreads through layers of soil."
      on.mount={session.draw_on(element)}
      on.pointerdown={press(event)}
      on.pointermove={if is_heard(event) { session.send(:move(pointer_of(event))) }}
      on.pointerup={let_go(event, :release)}
      on.pointercancel={let_go(event, :leave)}
      on.pointerleave={let_go(event, :leave)}
    ></canvas>
    <Views/>
    if session.has_gpu == false {
      <p class="alert">"This page needs WebGPU to draw the garden."</p>
    }
  </div>
}

view Views() {
  <div class="views">
    <div class="segmented" role="group" aria-label="View">
      <button aria-pressed={session.settings.focus is none} on.click={session.look_at(none)}>
        "All"
      </button>
      for id in 0..planter_count {
        <button
          aria-label="Look closely at planter {id + 1}"
          aria-pressed={session.settings.focus == id}
          on.click={session.look_at(id)}
        >
          "{id + 1}"
        </button>
      }
    </div>
    <button
      aria-pressed={session.settings.has_lens}
      data-tip="Color the soil by how it suits a root"
      on.click={session.toggle_lens()}
    >
      <Icon name={icons.scan_eye}/>"Root's view"
    </button>
    if session.settings.has_lens {
      <p class="legend"><span>"too dry"</span><span>"just right"</span><span>"no air"</span></p>
    }
  </div>
}
