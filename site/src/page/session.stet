// The page's state. The world itself is too large and too busy to be a var, so it lives in `play`,
// which takes orders and gestures from the views and leaves a report for them.
import browser
import gpu
import graphics
import widgets/dialog
import ../controls { Gesture, Order, Settings, Speed, Tool }
import ../report { Caption, Report }
import ../results
import ../rules/clock
import ../rules/experiments { Experiment }
import ../rules/garden { PlanterId }
import ../rules/units { steps_per_day }
import ../rules/watering { Ration }
import ../saves { Setup }
import ../world { World }
import ./saving

// A hidden tab gets no frames, and a slow machine gets few. The garden waits for them.
const longest_frame = 0.05

// These wait for the next frame in one queue, since an order can come in the middle of a stroke.
type Input = order(Order) | gesture(Gesture)

pub var has_gpu: Bool? = none
pub var experiment = saving.setup.experiment

// A phone is too narrow to show much of three planters at once. And a finger can't read the soil or
// scroll without pressing, so it starts with the tool that changes nothing.
pub var settings = Settings {
  ration: saving.setup.ration,
  tool: if Window.matches_media("(pointer: coarse)") { :look } else { :can },
  focus: if Window.size().0 < 640 { 0 } else { none },
}

pub var latest: Report? = none
pub var caption: Caption? = none
pub var is_notebook_open = false
var last_running_speed = Speed.normal
var screen: HTMLCanvasElement? = none
var inputs: List<Input> = []
live is_rearranged = @latest?.is_rearranged == true

// This season has a key once its last plant has died, and it's been written down.
var season_key: Text? = none
pub live season = saves.number_of(saving.seasons, @season_key)
pub live earlier_seasons = saves.earlier_entries(saving.seasons, @season_key)

pub fn draw_on(canvas: HTMLCanvasElement) { @screen = canvas }

pub fn send(order: Order) { @inputs.push(:order(order)) }

pub fn send_gesture(gesture: Gesture) { @inputs.push(:gesture(gesture)) }

pub action begin(chosen: Experiment) {
  skip if running

  if @is_rearranged {
    is_agreed = await dialog.confirm(
      "Replace your planters?",
      detail: "Another experiment sets out its own soils and watering, and yours will be gone.",
      accept: "Replace them",
      decline: "Keep mine",
      is_destructive: true,
    )

    if not is_agreed { return }
  }

  @experiment = chosen
  end_season(:begin(chosen))
}

pub fn replant() { end_season(:replant) }

// A season that lasted less than a day isn't worth writing down, and one that's over already is.
fn end_season(next: Order) {
  // Until the next frame, the latest report is still of a season that an earlier click has ended.
  has_ended = @inputs.any(input => input is :order(:begin(_) | :replant))
  if not has_ended and @latest is some(report) and not report.is_over {
    if report.time >= clock.morning + steps_per_day { write_down(report) }
  }

  (@season_key, @is_notebook_open) = (none, false)
  send(next)
}

fn write_down(report: Report) -> ignorable Text {
  saving.add_season(results.entries(@season, report.outcomes))
}

pub action empty_notebook() {
  skip if running

  // A season that ends while she's being asked, here or in another tab, isn't one of these.
  earlier = saving.season_keys().filter(key => key != @season_key)
  is_agreed = await dialog.confirm(
    "Empty the notebook?",
    detail: "All of its earlier seasons will be gone for good.",
    accept: "Empty it",
    decline: "Keep them",
    is_destructive: true,
  )

  if is_agreed { saving.remove_seasons(earlier) }
}

pub fn show_notebook(is_open: Bool) { @is_notebook_open = is_open }

pub fn set_speed(speed: Speed) {
  @settings.speed = speed
  if speed != :paused { @last_running_speed = speed }
}

pub fn toggle_pause() {
  set_speed(if @settings.speed == :paused { @last_running_speed } else { :paused })
}

pub fn set_ration(ration: Ration) {
  @settings.ration = ration
  saving.keep_setup(Setup { ..saving.setup, ration })
}

pub fn pick_up(tool: Tool) { @settings.tool = tool }

pub fn toggle_layering() { @settings.is_layering = not @settings.is_layering }

pub fn focus_on(focus: PlanterId?) { @settings.focus = focus }

pub fn toggle_lens() { @settings.has_lens = not @settings.has_lens }

// A browser may take its GPU away, as after a long sleep, and then have none for a while.
task find_gpu {
  loop {
    @has_gpu = await gpu.start()
    if @has_gpu == true {
      await gpu.lost()
      @has_gpu = none
    }

    await sleep(2s)
  }
}

// As the last plant dies, the season is written down and the notebook opens by itself.
fn publish(take report: Report) {
  if report.is_over and @latest?.is_over == false {
    (@season_key, @is_notebook_open) = (write_down(report), true)
  }

  @latest = report
}

fn carry_out_inputs(edit world: World) {
  for input in replace(edit @inputs, []) {
    match input {
      :order(order) => world.obey(order)
      :gesture(gesture) => world.use_tool(gesture, @settings.tool, @settings.is_layering)
    }
  }

  saving.keep_setup(Setup.of(@experiment, world.settled(), @settings.ration))
}

// The world keeps nothing on the GPU, so it outlives one that's lost.
task play {
  var world = World.arranged(@experiment, saving.setup.arrangements.map(one => one.unpack()))
  var last_frame = await Window.next_frame()
  loop {
    now = await Window.next_frame()
    seconds = F32(min((now - last_frame) / 1000.0, longest_frame))
    last_frame = now
    if not @inputs.is_empty() { carry_out_inputs(edit world) }
    world.advance(@settings, seconds)
    publish(world.report(@settings))
    canvas = @screen else continue
    @caption = world.caption(@settings, canvas)
    if @has_gpu == true {
      graphics.resize_to_display(canvas)
      world.draw(canvas)
    }
  }
}
