// The canvas that the garden is drawn on, and the words that lie over it.
import browser
import shading { Vec2, vec2 }
import ../controls { Gesture, Pointer }
import ./help
import ./session

type Device = pointer(id: Int) | keys

// What's pressing the tool. The gardener has one hand, so all else is ignored until it lets go.
var held_by: Device? = none

fn is_heard(device: Device) -> Bool { (@held_by else device) == device }

fn press(event: PointerEvent) {
  if event.button != 0 or not is_heard(:pointer(event.id)) { return }
  @held_by = :pointer(event.id)
  session.send_gesture(:press(pointer_of(event)))
}

fn let_go(device: Device, gesture: Gesture) {
  if not is_heard(device) { return }
  @held_by = none
  session.send_gesture(gesture)
}

fn pointer_of(event: PointerEvent) -> Pointer {
  size = vec2(F32(max(event.width, 1.0)), F32(max(event.height, 1.0)))
  Pointer { uv: vec2(F32(event.x), F32(event.y)) / size, aspect: size.x / size.y }
}

fn hear(event: KeyEvent) {
  if event.alt or event.ctrl or event.meta { return }
  offset = direction_of(event.key) else return
  event.prevent_default()
  if not is_heard(:keys) { return }

  session.send_gesture(
    :nudge(if event.shift { offset * 6 } else { offset }, session.settings.focus)
  )
  if event.key == " " and not event.repeat {
    @held_by = :keys
    session.send_gesture(:press_here)
  }
}

fn direction_of(key: Str) -> Vec2? {
  match key {
    "ArrowLeft" => vec2(-1, 0)
    "ArrowRight" => vec2(1, 0)
    "ArrowUp" => vec2(0, -1)
    "ArrowDown" => vec2(0, 1)
    " " => Vec2.zero()
    else => none
  }
}

pub view Picture() {
  <div class="stage">
    <hgroup>
      <h1>"Where the Watering Goes"</h1>
      <p>{session.experiment.question}</p>
      <p id="hint">{session.latest?.remark else session.settings.hint()}</p>
      if session.settings.has_lens {
        <p class="legend"><span>"too dry"</span><span>"just right"</span><span>"no air"</span></p>
      }
    </hgroup>
    <div class="frame">
      <canvas
        class.looking={session.settings.tool == :look}
        role="application"
        tabindex="0"
        aria-describedby="keys"
        aria-label="A rain barrel and three glass planters, in which water spreads through layers of soil."
        on.mount={session.draw_on(element)}
        on.pointerdown={press(event)}
        on.pointermove={
          if is_heard(:pointer(event.id)) { session.send_gesture(:move(pointer_of(event))) }
        }
        on.pointerup={let_go(:pointer(event.id), :release)}
        on.pointercancel={let_go(:pointer(event.id), :leave)}
        on.pointerleave={let_go(:pointer(event.id), :leave)}
        on.keydown={hear(event)}
        on.keyup={if event.key == " " { let_go(:keys, :release) }}
        on.blur={let_go(:keys, :leave)}
      ></canvas>
      <p id="keys">{help.keys_in_picture}</p>
      if session.caption is some(caption) {
        <p id="band" style.left="{caption.uv.x * 100}%" style.top="{caption.uv.y * 100}%">
          {caption.text}
        </p>
      }
    </div>
    if session.has_gpu == false {
      <p class="alert">"This page needs WebGPU to draw the garden."</p>
    }
  </div>
}
