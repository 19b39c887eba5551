// What the picture shows of the garden, read from its pixels.
import shading { vec2 }
import test_tabs { css, role, wait }
import ./helpers/gardens { at }
import ./helpers/pictures { color_at, color_near, colors_along, mean_color, open_garden, redraw }
import ./helpers/tabs { in_planter, point_at }

with test_tabs

test "each layer of soil is drawn where it lies, in its own color" {
  set_time_limit(8m)
  tab = open_garden()
  redraw(tab)
  loam = color_near(tab, in_planter(1, 32, 8))
  clay = color_near(tab, in_planter(1, 32, 15))
  sand = color_near(tab, in_planter(1, 32, 22))
  gravel = mean_color(tab, in_planter(1, 22, 31), in_planter(1, 32, 31))
  expect loam.r > loam.g > loam.b and 110 < loam.brightness() < 160
  expect clay.r > clay.g + 45
  expect sand.brightness() > 185 and sand.r > sand.b + 40
  expect (gravel.r - gravel.b).abs() < 25 and gravel.brightness() > 100
}

test "a dark front spreads from the dripper, and leaves the far soil pale" {
  set_time_limit(8m)
  tab = open_garden()
  redraw(tab)
  before = color_near(tab, in_planter(1, 8, 8))
  wait(10s)
  redraw(tab)
  expect color_near(tab, in_planter(1, 8, 8)).brightness() < before.brightness() - 40
  expect color_near(tab, in_planter(1, 33, 8)).brightness() > before.brightness() - 20
}

test "a hole that's dug under a full pot is dry, and one that's watered holds a puddle" {
  set_time_limit(8m)
  tab = open_garden()
  wait(2s)
  tab.click("Pause")
  tab.click("Dig")
  for at in [in_planter(2, 12, 23), in_planter(1, 30, 10)] {
    point_at(tab, at)
    tab.pointer_down()
    tab.pointer_up()
  }

  wait(100ms)
  tab.press("1")
  tab.pointer_down()
  wait(1s)
  tab.pointer_up()
  redraw(tab)
  expect color_at(tab, in_planter(1, 30, 10)).is_water()
  expect color_at(tab, in_planter(2, 12, 15)).is_water()
  expect not color_at(tab, in_planter(2, 12, 22)).is_water()
}

test "a hollow under a pot looks empty while it's all but dry, and then fills from the bottom" {
  set_time_limit(15m)
  tab = open_garden()
  tab.type("Experiment", "Can, drip or pot")
  for control in ["Pause", "Dig"] { tab.click(control) }
  point_at(tab, in_planter(2, 7, 26))
  tab.pointer_down()
  point_at(tab, in_planter(2, 14, 26))
  tab.pointer_up()
  wait(100ms)
  for control in ["Replant", "12×"] { tab.click(control) }
  wait(2500ms)
  tab.click("Pause")
  expect tab.is_visible("Day 2, 13:00")
  for (view_name, focus) in [("Look closely at planter 3", some(2)), ("All", none)] {
    tab.click(view_name)
    wait(2s)
    redraw(tab)
    expect color_at(tab, in_planter(2, 12, 16), focus: focus).is_water()
    for y in [F32(20), 23, 27] {
      expect not [F32(9), 12, 14].any(
        x => color_at(tab, in_planter(2, x, y), focus: focus).is_water()
      )
    }
  }

  // That's 900 mL, and then about ten minutes.
  tab.click(role(:button, "Can"))
  point_at(tab, in_planter(2, 4, 10))
  tab.pointer_down()
  wait(3s)
  tab.pointer_up()
  tab.click("1×")
  wait(200ms)
  tab.click("Pause")
  redraw(tab)
  expect color_at(tab, in_planter(2, 8.5, 27.3)).is_water()
  expect not color_at(tab, in_planter(2, 8.5, 19)).is_water()
}

test "each planter has green leaves above it, and pale roots in its wet soil" {
  set_time_limit(8m)
  tab = open_garden()
  redraw(tab)
  for id in 0..3 {
    leaves = colors_along(tab, in_planter(id, 21, -7), in_planter(id, 29, -9), 5)
    expect leaves.any(color => color.g > color.r + 40 and color.g > color.b + 50)
  }

  soil = colors_along(tab, in_planter(1, 17, 5), in_planter(1, 19, 5), 9)
  expect soil.any(color => color.brightness() > 150) and soil.any(color => color.brightness() < 70)
}

test "a watered plant bears red fruit, while one that's left dry hangs brown" {
  set_time_limit(15m)
  tab = open_garden()
  tab.type("Watering for planter 1", "By hand")
  tab.type("Watering for planter 3", "By hand")
  tab.click("12×")
  wait(29s)
  redraw(tab)
  expect tab.texts(css(".condition")) == ["Dead", "Thriving", "Dead"]
  truss = colors_along(tab, in_planter(1, 12, -5), in_planter(1, 16, -6), 4)
  expect truss.any(color => color.is_red())
  hanging = colors_along(tab, in_planter(0, 15, -2), in_planter(0, 22, -2), 8)
  expect hanging.any(color => color.r > color.g + 15)
  expect not hanging.any(color => color.g > color.r + 40)
}

test "the barrel's level falls as the pot is filled, and the bowls start out empty" {
  set_time_limit(8m)
  tab = open_garden()
  redraw(tab)
  (near_brim, in_pot) = (vec2(23, 13.2), in_planter(2, 12, 14))
  expect color_at(tab, near_brim).is_water() and not color_at(tab, in_pot).is_water()
  wait(3s)
  redraw(tab)
  expect not color_at(tab, near_brim).is_water() and color_at(tab, vec2(23, 16)).is_water()
  expect color_at(tab, in_pot).is_water()
  expect not color_at(tab, in_planter(0, 18, 47)).is_water()

  (pot_wall, stave) = (color_at(tab, in_planter(2, 12, 17.9)), color_at(tab, vec2(14, 27)))
  bench = color_at(tab, vec2(96, 36))
  expect [pot_wall, stave, bench].all(color => color.r > color.b + 50)
}

test "water that drains collects in the bowl below its own planter" {
  set_time_limit(8m)
  tab = open_garden()
  tab.type("Experiment", "Clay, loam, gravel")
  point_at(tab, in_planter(2, 18, -10))
  tab.pointer_down()
  wait(5s)
  redraw(tab)
  expect color_at(tab, in_planter(2, 18, 46.8)).is_water()
  expect not color_at(tab, in_planter(1, 18, 46.8)).is_water()
}

test "with Reuse on, the bowl empties and the barrel rises in the morning" {
  set_time_limit(8m)
  tab = open_garden()
  tab.type("Experiment", "Clay, loam, gravel")
  wait(100ms)
  tab.click("Reuse for planter 3")
  point_at(tab, in_planter(2, 18, -10))
  tab.pointer_down()
  wait(15s)
  tab.pointer_up()
  wait(8s)
  redraw(tab)
  (in_bowl, in_barrel) = (in_planter(2, 18, 46.8), vec2(23, 17))
  expect color_at(tab, in_bowl).is_water() and not color_at(tab, in_barrel).is_water()
  wait(2s)
  redraw(tab)
  expect not color_at(tab, in_bowl).is_water() and color_at(tab, in_barrel).is_water()
}

test "cans pour in the morning and are then put away, while the drip line stays" {
  set_time_limit(8m)
  tab = open_garden()
  wait(1s)
  redraw(tab)
  can_body = in_planter(2, 24, -6.5)
  expect color_at(tab, can_body).is_red() and color_at(tab, in_planter(2, 12, 9)).b > 200
  wait(3s)
  redraw(tab)
  expect not color_at(tab, can_body).is_red()
  expect color_at(tab, in_planter(1, -2.2, 2)).brightness() < 70
  expect color_at(tab, in_planter(0, -2.2, 2)).brightness() > 100
}

test "a can is drawn while it makes up a ration, and goes as soon as its planter is ahead" {
  set_time_limit(8m)
  tab = open_garden()
  wait(4s)

  // It's 11:00, and the second planter has only had a drip. At 11:30 the can is over its stem.
  tab.type("Watering for planter 2", "Can")
  wait(500ms)
  tab.click("Pause")
  redraw(tab)
  (can_body, box) = (in_planter(1, 30, -11), tab.bounding_box(css("canvas")))
  expect color_at(tab, can_body).is_red()

  // The card's note mustn't move the picture under the tool.
  tab.click(role(:button, "Drip"))
  point_at(tab, in_planter(1, 5, 10))
  tab.pointer_down()
  redraw(tab)
  expect tab.has_text(css("#planter-2"), "Watered ahead") and not color_at(tab, can_body).is_red()
  expect tab.bounding_box(css("canvas")) == box
}

test "the sky is blue by day and dark at night, when lamps light the soil" {
  set_time_limit(8m)
  tab = open_garden()
  wait(3s)
  redraw(tab)
  day = color_near(tab, vec2(185, -25))
  expect day.b > 200 and day.b > day.r
  wait(14s)
  redraw(tab)
  expect color_near(tab, vec2(185, -25)).brightness() < 70
  expect color_near(tab, in_planter(1, 32, 22)).brightness() > 130

  // This is the fourth lamp between the first two canes.
  lamp = color_at(tab, in_planter(0, 40.3, -28.9))
  expect lamp.r > 240 and lamp.r > lamp.b
}
