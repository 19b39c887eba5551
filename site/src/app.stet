// The page: it moves the world on at each frame, and draws it.
import browser
import gpu
import graphics
import ./page/cards { Cards }
import ./report { Report }
import ./world { World }

// A hidden tab gets no frames, and a slow machine gets few. The garden waits for them.
const longest_frame = 0.05

var screen: HTMLCanvasElement? = none
var has_gpu: Bool? = none
var latest: Report? = none

// A browser may take its GPU away, as after a long sleep, and then have none for a while.
task find_gpu {
  loop {
    @has_gpu = await gpu.start()
    if @has_gpu == true {
      await gpu.lost()
      @has_gpu = none
    }

    await sleep(2s)
  }
}

// The world keeps nothing on the GPU, so it outlives one that's lost.
task play {
  var world = World.new(:three_gardeners)
  var last_frame = await Window.next_frame()
  loop {
    now = await Window.next_frame()
    seconds = F32(min((now - last_frame) / 1000.0, longest_frame))
    last_frame = now
    world.advance(seconds)
    @latest = world.report()
    if @has_gpu == true and @screen is some(canvas) {
      graphics.resize_to_display(canvas)
      world.draw(canvas)
    }
  }
}

view Page() {
  <main class="light">
    <div class="stage">
      <canvas
        role="img"
        aria-label="A rain barrel and three glass planters, in which water spreads through layers of soil."
        on.mount={@screen = element}
      ></canvas>
      if @has_gpu == false {
        <p class="alert">"This page needs WebGPU to draw the garden."</p>
      }
    </div>
    if @latest is some(report) { <Cards report={report}/> }
  </main>
}
