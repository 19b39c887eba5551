// The page's state. The world itself is too large and too busy to be a var, so it lives in `play`,
// which takes orders from the views and leaves a report for them.
import browser
import gpu
import graphics
import ../controls { Order, Settings, Speed, Tool }
import ../report { Report }
import ../rules/experiments { Experiment }
import ../rules/garden { PlanterId }
import ../rules/watering { Ration }
import ../world { World }

// A hidden tab gets no frames, and a slow machine gets few. The garden waits for them.
const longest_frame = 0.05

pub var has_gpu: Bool? = none
pub var experiment = Experiment.three_gardeners

// A phone is too narrow to show much of three planters at once.
pub var settings = Settings { focus: if Window.size().0 < 640 { 0 } else { none } }
pub var latest: Report? = none
var screen: HTMLCanvasElement? = none
var orders: List<Order> = []

pub fn draw_on(canvas: HTMLCanvasElement) { @screen = canvas }

pub fn send(order: Order) { @orders.push(order) }

pub fn begin(chosen: Experiment) {
  @experiment = chosen
  send(:begin(chosen))
}

pub fn set_speed(speed: Speed) { @settings.speed = speed }

pub fn set_ration(ration: Ration) { @settings.ration = ration }

pub fn pick_up(tool: Tool) { @settings.tool = tool }

pub fn look_at(focus: PlanterId?) { @settings.focus = focus }

pub fn toggle_lens() { @settings.has_lens = not @settings.has_lens }

// A browser may take its GPU away, as after a long sleep, and then have none for a while.
task find_gpu {
  loop {
    @has_gpu = await gpu.start()
    if @has_gpu == true {
      await gpu.lost()
      @has_gpu = none
    }

    await sleep(2s)
  }
}

// The world keeps nothing on the GPU, so it outlives one that's lost.
task play {
  var world = World.new(@experiment)
  var last_frame = await Window.next_frame()
  loop {
    now = await Window.next_frame()
    seconds = F32(min((now - last_frame) / 1000.0, longest_frame))
    last_frame = now
    for order in replace(edit @orders, []) { world.obey(order, @settings.tool) }
    world.advance(@settings, seconds)
    @latest = world.report()
    if @has_gpu == true and @screen is some(canvas) {
      graphics.resize_to_display(canvas)
      world.draw(canvas)
    }
  }
}
