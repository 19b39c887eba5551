// The canvas that the garden is drawn on, and the words that lie over it.
import browser
import icons { Icon }
import shading { Vec2, vec2 }
import ../controls { Order, Pointer }
import ../rules/garden { planter_count }
import ./help
import ./session

type Device = pointer(id: Int) | keys

// What's pressing the tool. The gardener has one hand, so all else is ignored until it lets go.
var held_by: Device? = none

fn is_heard(device: Device) -> Bool { (@held_by else device) == device }

fn press(event: PointerEvent) {
  if event.button != 0 or not is_heard(:pointer(event.id)) { return }
  @held_by = :pointer(event.id)
  session.send(:press(pointer_of(event)))
}

fn let_go(device: Device, order: Order) {
  if not is_heard(device) { return }
  @held_by = none
  session.send(order)
}

fn pointer_of(event: PointerEvent) -> Pointer {
  size = vec2(F32(max(event.width, 1.0)), F32(max(event.height, 1.0)))
  Pointer { uv: vec2(F32(event.x), F32(event.y)) / size, aspect: size.x / size.y }
}

fn hear(event: KeyEvent) {
  if event.alt or event.ctrl or event.meta { return }
  offset = direction_of(event.key) else return
  event.prevent_default()
  if not is_heard(:keys) { return }

  session.send(:nudge(if event.shift { offset * 6 } else { offset }, session.settings.focus))
  if event.key == " " and not event.repeat {
    @held_by = :keys
    session.send(:press_here)
  }
}

fn direction_of(key: Str) -> Vec2? {
  match key {
    "ArrowLeft" => vec2(-1, 0)
    "ArrowRight" => vec2(1, 0)
    "ArrowUp" => vec2(0, -1)
    "ArrowDown" => vec2(0, 1)
    " " => Vec2.zero()
    else => none
  }
}

pub view Picture() {
  <div class="stage">
    <hgroup>
      <h1>"Where the Watering Goes"</h1>
      <p>{session.experiment.question}</p>
      <p id="hint">{session.latest?.remark else session.settings.tool.hint}</p>
    </hgroup>
    <canvas
      role="application"
      tabindex="0"
      aria-describedby="keys"
      aria-label="A rain barrel and three glass planters, in which water spreads through layers of soil."
      on.mount={session.draw_on(element)}
      on.pointerdown={press(event)}
      on.pointermove={if is_heard(:pointer(event.id)) { session.send(:move(pointer_of(event))) }}
      on.pointerup={let_go(:pointer(event.id), :release)}
      on.pointercancel={let_go(:pointer(event.id), :leave)}
      on.pointerleave={let_go(:pointer(event.id), :leave)}
      on.keydown={hear(event)}
      on.keyup={if event.key == " " { let_go(:keys, :release) }}
      on.blur={let_go(:keys, :leave)}
    ></canvas>
    <p id="keys">{help.keys_in_picture}</p>
    <Views/>
    if session.has_gpu == false {
      <p class="alert">"This page needs WebGPU to draw the garden."</p>
    }
  </div>
}

view Views() {
  <div class="views">
    <div class="segmented" role="group" aria-label="View">
      <button aria-pressed={session.settings.focus is none} on.click={session.look_at(none)}>
        "All"
      </button>
      for id in 0..planter_count {
        <button
          aria-label="Look closely at planter {id + 1}"
          aria-pressed={session.settings.focus == id}
          on.click={session.look_at(id)}
        >
          "{id + 1}"
        </button>
      }
    </div>
    <button
      aria-pressed={session.settings.has_lens}
      data-tip="Color the soil by how it suits a root"
      on.click={session.toggle_lens()}
    >
      <Icon name={icons.scan_eye}/>"Root's view"
    </button>
    if session.settings.has_lens {
      <p class="legend"><span>"too dry"</span><span>"just right"</span><span>"no air"</span></p>
    }
  </div>
}
