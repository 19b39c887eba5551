// Helpers for tests that open the page, read its words and point at it.
import shading { Vec2, vec2 }
import test_tabs { BrowserTab, css, open_blank_tab, wait }
import ../../rules/garden { PlanterId }
import ../../scene/stage

// Opens the page in a blank tab whose device has been set up. Drawing is slow without a real GPU,
// so it's off until a test calls `pictures.redraw`.
pub fn open_in(tab: BrowserTab, has_gpu: Bool) {
  if has_gpu { tab.add_gpu() }
  tab.set_frame_rate(20)
  tab.visit("/")
  if has_gpu { tab.set_gpu_drawing(false) }
}

// The garden runs without a GPU too, which is much quicker for tests that only read the page.
// Tabs of the same `browser` share what's saved.
pub fn open_without_picture(browser: Str = "tab") -> BrowserTab {
  tab = open_blank_tab(browser: browser)
  open_in(tab, has_gpu: false)
  wait(100ms)
  tab
}

// A phone or a tablet, on which the page has just opened. Without touch, it's only a small window.
pub fn open_phone(
  width: Int,
  height: Int = 800,
  has_gpu: Bool = true,
  has_touch: Bool = true,
) -> BrowserTab {
  tab = open_blank_tab()
  if has_touch { tab.add_touch_screen() }
  tab.resize(width, height)
  open_in(tab, has_gpu)
  wait(100ms)
  tab
}

// The numbers in some elements, such as 1200 for "1,200".
pub fn figures(tab: BrowserTab, selector: Str) -> List<Int> {
  tab.texts(css(selector)).map(text => text.replace(",", "").to_int() else panic("not a number"))
}

// One column of the open notebook.
pub fn cells(tab: BrowserTab, heading: Str) -> List<Text> {
  k = tab.texts(css("dialog th")).find(heading) else panic("no column is headed {heading}")
  tab.texts(css("dialog tbody td:nth-child({k + 1})"))
}

// The titles on the planters' cards, once the page has caught up.
pub fn card_titles(tab: BrowserTab) -> List<Text> {
  wait(100ms)
  tab.texts(css("[id^=planter] h2"))
}

// Which of the cards have Reuse on, once the page has caught up.
pub fn reuse_switches(tab: BrowserTab) -> List<Bool> {
  wait(100ms)
  [1, 2, 3].map(planter => tab.is_checked("Reuse for planter {planter}"))
}

// The label of each tool that's shown as being in hand.
pub fn tool_shown(tab: BrowserTab) -> List<Text> { tab.texts(css(".tools [aria-pressed=true]")) }

// A place on the stage, from a place in one of the planters.
pub fn in_planter(id: PlanterId, x: F32, y: F32) -> Vec2 { stage.corner_of(id) + vec2(x, y) }

// Where a place on the stage is on the canvas, in the whole view or in a close-up of `focus`.
pub fn on_canvas(tab: BrowserTab, at: Vec2, focus: PlanterId? = none) -> (F64, F64) {
  box = tab.bounding_box(css("canvas"))
  camera = stage.Framing.of(focus).camera(F32(box.width / box.height))
  uv = (at - camera.top_left) / camera.size
  (F64(uv.x) * box.width, F64(uv.y) * box.height)
}

pub fn point_at(tab: BrowserTab, at: Vec2) {
  (x, y) = on_canvas(tab, at)
  tab.point_at(css("canvas"), x, y)
}

// Drags from one depth to another in a planter, and keeps the button down.
pub fn drag_between(tab: BrowserTab, id: Int, from: F32, to: F32) {
  point_at(tab, in_planter(id, 5, 4 + from))
  tab.pointer_down()
  point_at(tab, in_planter(id, 5, 4 + to))
  wait(100ms)
}
