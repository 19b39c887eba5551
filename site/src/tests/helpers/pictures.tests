// Helpers for tests that open the page with a GPU, and read the picture's pixels.
import shading { Vec2, vec2 }
import test_tabs { BrowserTab, css, open_blank_tab, wait }
import ../../rules/garden { PlanterId }
import ./tabs { on_canvas, open_in }

pub fn open_garden() -> BrowserTab {
  tab = open_blank_tab()
  tab.resize(1000, 680)
  open_in(tab, has_gpu: true)
  tab
}

// Brings the picture up to date.
pub fn redraw(tab: BrowserTab) {
  tab.set_gpu_drawing(true)
  wait(100ms)
  tab.set_gpu_drawing(false)
}

pub data Color { r: Int, g: Int, b: Int }

pub fn Color.brightness(self) -> Int { (@r + @g + @b) / 3 }

pub fn Color.is_water(self) -> Bool { @b > @r + 60 and @b > @g + 15 }

pub fn Color.is_red(self) -> Bool { @r > @g + 80 and @r > @b + 80 }

pub fn color_at(tab: BrowserTab, at: Vec2, focus: PlanterId? = none) -> Color {
  (x, y) = on_canvas(tab, at, focus: focus)
  color = tab.color_at(css("canvas"), x, y)
  Color { r: color.r, g: color.g, b: color.b }
}

// The colors of `count` places, evenly spaced along a line.
pub fn colors_along(tab: BrowserTab, from: Vec2, to: Vec2, count: Size) -> List<Color> {
  List.filled_by(count, k => color_at(tab, from.mix(to, F32(k) / F32(max(count - 1, 1)))))
}

// Soil is grainy and has motes in it, so this takes the middle one of three pixels.
pub fn color_near(tab: BrowserTab, at: Vec2) -> Color {
  colors = colors_along(tab, at - vec2(0.6, 0.2), at + vec2(0.6, 0.2), 3)
  colors.sorted_by(color => color.brightness())[1]
}

// Some stones are gray and some are tan, so gravel is judged by the mean of several.
pub fn mean_color(tab: BrowserTab, from: Vec2, to: Vec2) -> Color {
  colors = colors_along(tab, from, to, 5)
  Color { r: colors.sum(c => c.r) / 5, g: colors.sum(c => c.g) / 5, b: colors.sum(c => c.b) / 5 }
}
