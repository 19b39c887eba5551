// How the page does without a GPU. Its parts are tested in page/, and the whole of it in tests/.
import shading { vec2 }
import test_tabs { wait }
import ./tests/helpers/pictures { color_at, open_garden, redraw }
import ./tests/helpers/tabs { open_without_picture }

with test_tabs

test "a browser with no GPU is told why there's no picture" {
  expect open_without_picture().is_visible("This page needs WebGPU to draw the garden.")
}

test "the season goes on when the GPU is lost, and is drawn again when it's back" {
  set_time_limit(8m)
  tab = open_garden()
  wait(1s)
  tab.lose_gpu(missing_for: 1s)
  wait(3s)
  redraw(tab)
  expect tab.is_visible("Day 1, 11:00") and color_at(tab, vec2(23, 30)).is_water()
}
