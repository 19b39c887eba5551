// Helpers for tests that open the page with a GPU, and look at the picture.
import shading { Vec2, vec2 }
import test_tabs { BrowserTab, css, open_blank_tab, wait }
import ./rules/garden { PlanterId }
import ./scene/stage

// The garden runs without a GPU too, which is much quicker for tests that only read the page.
// Tabs of the same `browser` share what's saved.
pub fn open_without_picture(browser: Str = "tab") -> BrowserTab {
  tab = open_blank_tab(browser: browser)
  tab.set_frame_rate(20)
  tab.visit("/")
  wait(100ms)
  tab
}

// A phone or a tablet, on which the page has just opened.
pub fn open_phone(width: Int, height: Int = 800) -> BrowserTab {
  tab = open_blank_tab()
  tab.add_touch_screen()
  tab.add_gpu()
  tab.resize(width, height)
  tab.set_frame_rate(20)
  tab.visit("/")
  tab.set_gpu_drawing(false)
  wait(100ms)
  tab
}

// The numbers in some elements, such as 1200 for "1,200".
pub fn figures(tab: BrowserTab, selector: Str) -> List<Int> {
  tab.texts(css(selector)).map(text => text.replace(",", "").to_int() else panic("not a number"))
}

// One column of the open notebook.
pub fn cells(tab: BrowserTab, heading: Str) -> List<Text> {
  k = tab.texts(css("dialog th")).find(heading) else panic("no column is headed {heading}")
  tab.texts(css("dialog tbody td:nth-child({k + 1})"))
}

// Drawing is slow without a real GPU, so it's turned on only by `redraw`.
pub fn open_garden() -> BrowserTab {
  tab = open_blank_tab()
  tab.add_gpu()
  tab.resize(1000, 680)
  tab.set_frame_rate(20)
  tab.visit("/")
  tab.set_gpu_drawing(false)
  tab
}

// Brings the picture up to date.
pub fn redraw(tab: BrowserTab) {
  tab.set_gpu_drawing(true)
  wait(100ms)
  tab.set_gpu_drawing(false)
}

// A place on the stage, from a place in one of the planters.
pub fn in_planter(id: Int, x: F32, y: F32) -> Vec2 { stage.corner_of(id) + vec2(x, y) }

// Where a place on the stage is on the canvas, in the whole view or in a close-up of `focus`.
pub fn on_canvas(tab: BrowserTab, at: Vec2, focus: PlanterId? = none) -> (F64, F64) {
  box = tab.bounding_box(css("canvas"))
  camera = stage.Framing.of(focus).camera(F32(box.width / box.height))
  uv = (at - camera.top_left) / camera.size
  (F64(uv.x) * box.width, F64(uv.y) * box.height)
}

pub data Color { r: Int, g: Int, b: Int }

pub fn Color.brightness(self) -> Int { (@r + @g + @b) / 3 }

pub fn Color.is_water(self) -> Bool { @b > @r + 60 and @b > @g + 15 }

pub fn Color.is_red(self) -> Bool { @r > @g + 80 and @r > @b + 80 }

pub fn color_at(tab: BrowserTab, at: Vec2, focus: PlanterId? = none) -> Color {
  (x, y) = on_canvas(tab, at, focus: focus)
  color = tab.color_at(css("canvas"), x, y)
  Color { r: color.r, g: color.g, b: color.b }
}

// The colors of `count` places, evenly spaced along a line.
pub fn colors_along(tab: BrowserTab, from: Vec2, to: Vec2, count: Size) -> List<Color> {
  List.filled_by(count, k => color_at(tab, from.mix(to, F32(k) / F32(max(count - 1, 1)))))
}

// Soil is grainy and has motes in it, so this takes the middle one of three pixels.
pub fn color_near(tab: BrowserTab, at: Vec2) -> Color {
  colors = colors_along(tab, at - vec2(0.6, 0.2), at + vec2(0.6, 0.2), 3)
  colors.sorted_by(color => color.brightness())[1]
}

// Some stones are gray and some are tan, so gravel is judged by the mean of several.
pub fn mean_color(tab: BrowserTab, from: Vec2, to: Vec2) -> Color {
  colors = colors_along(tab, from, to, 5)
  Color { r: colors.sum(c => c.r) / 5, g: colors.sum(c => c.g) / 5, b: colors.sum(c => c.b) / 5 }
}

// Drags from one depth to another in a planter, and keeps the button down.
pub fn drag_between(tab: BrowserTab, id: Int, from: F32, to: F32) {
  point_at(tab, in_planter(id, 5, 4 + from))
  tab.pointer_down()
  point_at(tab, in_planter(id, 5, 4 + to))
  wait(100ms)
}

// The titles on the planters' cards, once the page has caught up.
pub fn card_titles(tab: BrowserTab) -> List<Text> {
  wait(100ms)
  tab.texts(css("[id^=planter] h2"))
}

// Which of the cards have Reuse on, once the page has caught up.
pub fn reuse_switches(tab: BrowserTab) -> List<Bool> {
  wait(100ms)
  [1, 2, 3].map(planter => tab.is_checked("Reuse for planter {planter}"))
}

// The label of each tool that's shown as being in hand.
pub fn tool_shown(tab: BrowserTab) -> List<Text> { tab.texts(css(".tools [aria-pressed=true]")) }

pub fn point_at(tab: BrowserTab, at: Vec2) {
  (x, y) = on_canvas(tab, at)
  tab.point_at(css("canvas"), x, y)
}
