// What the picture shows of the gardener's tools and views, read from its pixels.
import test_tabs { css, wait }
import ./helpers/pictures { color_at, color_near, colors_along, mean_color, open_garden, redraw }
import ./helpers/tabs { card_titles, drag_between, figures, in_planter, point_at }

with test_tabs

test "gravel that's painted with the pointer appears under it, and outlasts replanting" {
  set_time_limit(8m)
  tab = open_garden()
  tab.click("Gravel")
  point_at(tab, in_planter(2, 22, 22))
  tab.pointer_down()
  point_at(tab, in_planter(2, 33, 22))
  tab.pointer_up()
  wait(100ms)
  expect tab.texts(css("#hint")) == ["Gravel: bone dry"]
  tab.click("Replant")
  redraw(tab)
  painted = mean_color(tab, in_planter(2, 23, 22), in_planter(2, 32, 22))
  untouched = color_near(tab, in_planter(2, 8, 22))
  expect painted.r - painted.b < 25 and untouched.r - untouched.b > 50
  expect card_titles(tab)[2] == "Your own mix"
}

test "a can that's held over a planter is drawn there, and darkens the soil below" {
  set_time_limit(8m)
  tab = open_garden()
  point_at(tab, in_planter(1, 31, -20))
  tab.pointer_down()
  wait(1s)
  redraw(tab)
  expect color_at(tab, in_planter(1, 43, -24)).is_red()
  expect color_near(tab, in_planter(1, 32, 6)).brightness() < 90
  expect figures(tab, "#planter-2 dd").sum() > 450
}

test "the brush is outlined where the pointer is" {
  set_time_limit(8m)
  tab = open_garden()
  tab.click("Sand")
  point_at(tab, in_planter(2, 26, 20))
  redraw(tab)
  edge = colors_along(tab, in_planter(2, 28.2, 20), in_planter(2, 28.4, 20), 3)
  expect edge.any(color => color.b > 170) and color_at(tab, in_planter(2, 26, 20)).b < 150
}

test "a layer's band is outlined while it's dragged, over soil that hasn't changed yet" {
  set_time_limit(8m)
  tab = open_garden()
  for control in ["Sand", "Layer"] { tab.click(control) }
  drag_between(tab, 2, 18, 22)
  redraw(tab)
  for y in [F32(22), 26] {
    edge = colors_along(tab, in_planter(2, 26, y - 0.1), in_planter(2, 26, y + 0.1), 3)
    expect edge.any(color => color.b > 170)
  }

  expect color_near(tab, in_planter(2, 33, 24)).brightness() < 160
  tab.pointer_up()
  redraw(tab)
  expect color_near(tab, in_planter(2, 33, 24)).brightness() > 185
}

test "the root's view shows dry, moist and airless soil in the legend's colors" {
  set_time_limit(8m)
  tab = open_garden()
  wait(4s)
  tab.click("Root's view")
  wait(500ms)
  redraw(tab)
  (dry, moist) = (color_at(tab, in_planter(2, 30, 22)), color_at(tab, in_planter(1, 12, 7)))
  airless = color_at(tab, in_planter(0, 10, 14))
  expect dry.r > dry.g + 30 and moist.g > moist.r + 40 and airless.is_water()
  expect tab.texts(css(".legend span")) == ["too dry", "just right", "no air"]
}

test "a close-up puts one planter in the middle, and the pointer still finds its soil" {
  set_time_limit(8m)
  tab = open_garden()
  tab.click("Look closely at planter 2")
  wait(2s)
  box = tab.bounding_box(css("canvas"))
  (x, y) = (box.width / 2.0, box.height * 0.68)
  redraw(tab)
  sand = tab.color_at(css("canvas"), x, y)
  expect sand.r > 215 and sand.g > 195 and sand.b < 185
  tab.point_at(css("canvas"), x, y)
  wait(100ms)
  expect tab.texts(css("#hint")) == ["Sand: bone dry"]
}
