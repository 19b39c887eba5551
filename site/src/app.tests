import random
import shading { vec2 }
import test_tabs { css, role, wait }
import ./controls { Tool }
import ./tests/helpers/pictures {
  color_at, color_near, colors_along, mean_color, open_garden, redraw,
}
import ./tests/helpers/tabs {
  card_titles, drag_between, figures, in_planter, on_canvas, open_phone, open_without_picture,
  point_at, reuse_switches, tool_shown,
}

with test_tabs

test "each layer of soil is drawn where it lies, in its own color" {
  set_time_limit(8m)
  tab = open_garden()
  redraw(tab)
  loam = color_near(tab, in_planter(1, 32, 8))
  clay = color_near(tab, in_planter(1, 32, 15))
  sand = color_near(tab, in_planter(1, 32, 22))
  gravel = mean_color(tab, in_planter(1, 22, 31), in_planter(1, 32, 31))
  expect loam.r > loam.g > loam.b and 110 < loam.brightness() < 160
  expect clay.r > clay.g + 45
  expect sand.brightness() > 185 and sand.r > sand.b + 40
  expect (gravel.r - gravel.b).abs() < 25 and gravel.brightness() > 100
}

test "a dark front spreads from the dripper, and leaves the far soil pale" {
  set_time_limit(8m)
  tab = open_garden()
  redraw(tab)
  before = color_near(tab, in_planter(1, 8, 8))
  wait(10s)
  redraw(tab)
  expect color_near(tab, in_planter(1, 8, 8)).brightness() < before.brightness() - 40
  expect color_near(tab, in_planter(1, 33, 8)).brightness() > before.brightness() - 20
}

test "the sky is blue by day and dark at night, when lamps light the soil" {
  set_time_limit(8m)
  tab = open_garden()
  wait(3s)
  redraw(tab)
  day = color_near(tab, vec2(185, -25))
  expect day.b > 200 and day.b > day.r
  wait(14s)
  redraw(tab)
  expect color_near(tab, vec2(185, -25)).brightness() < 70
  expect color_near(tab, in_planter(1, 32, 22)).brightness() > 130

  // This is the fourth lamp between the first two canes.
  lamp = color_at(tab, in_planter(0, 40.3, -28.9))
  expect lamp.r > 240 and lamp.r > lamp.b
}

test "each planter has green leaves above it, and pale roots in its wet soil" {
  set_time_limit(8m)
  tab = open_garden()
  redraw(tab)
  for id in 0..3 {
    leaves = colors_along(tab, in_planter(id, 21, -7), in_planter(id, 29, -9), 5)
    expect leaves.any(color => color.g > color.r + 40 and color.g > color.b + 50)
  }

  soil = colors_along(tab, in_planter(1, 17, 5), in_planter(1, 19, 5), 9)
  expect soil.any(color => color.brightness() > 150) and soil.any(color => color.brightness() < 70)
}

test "the barrel's level falls as the pot is filled, and the bowls start out empty" {
  set_time_limit(8m)
  tab = open_garden()
  redraw(tab)
  (near_brim, in_pot) = (vec2(23, 13.2), in_planter(2, 12, 14))
  expect color_at(tab, near_brim).is_water() and not color_at(tab, in_pot).is_water()
  wait(3s)
  redraw(tab)
  expect not color_at(tab, near_brim).is_water() and color_at(tab, vec2(23, 16)).is_water()
  expect color_at(tab, in_pot).is_water()
  expect not color_at(tab, in_planter(0, 18, 47)).is_water()

  (pot_wall, stave) = (color_at(tab, in_planter(2, 12, 17.9)), color_at(tab, vec2(14, 27)))
  bench = color_at(tab, vec2(96, 36))
  expect [pot_wall, stave, bench].all(color => color.r > color.b + 50)
}

test "cans pour in the morning and are then put away, while the drip line stays" {
  set_time_limit(8m)
  tab = open_garden()
  wait(1s)
  redraw(tab)
  can_body = in_planter(2, 24, -6.5)
  expect color_at(tab, can_body).is_red() and color_at(tab, in_planter(2, 12, 9)).b > 200
  wait(3s)
  redraw(tab)
  expect not color_at(tab, can_body).is_red()
  expect color_at(tab, in_planter(1, -2.2, 2)).brightness() < 70
  expect color_at(tab, in_planter(0, -2.2, 2)).brightness() > 100
}

test "a can is drawn while it makes up a ration, and goes as soon as its planter is ahead" {
  set_time_limit(8m)
  tab = open_garden()
  wait(4s)

  // It's 11:00, and the second planter has only had a drip. At 11:30 the can is over its stem.
  tab.type("Watering for planter 2", "Can")
  wait(500ms)
  tab.click("Pause")
  redraw(tab)
  (can_body, box) = (in_planter(1, 30, -11), tab.bounding_box(css("canvas")))
  expect color_at(tab, can_body).is_red()

  // The card's note mustn't move the picture under the tool.
  tab.click(role(:button, "Drip"))
  point_at(tab, in_planter(1, 5, 10))
  tab.pointer_down()
  redraw(tab)
  expect tab.has_text(css("#planter-2"), "Watered ahead") and not color_at(tab, can_body).is_red()
  expect tab.bounding_box(css("canvas")) == box
}

test "a browser with no GPU is told why there's no picture" {
  expect open_without_picture().is_visible("This page needs WebGPU to draw the garden.")
}

test "gravel that's painted with the pointer appears under it, and outlasts replanting" {
  set_time_limit(8m)
  tab = open_garden()
  tab.click("Gravel")
  point_at(tab, in_planter(2, 22, 22))
  tab.pointer_down()
  point_at(tab, in_planter(2, 33, 22))
  tab.pointer_up()
  wait(100ms)
  expect tab.texts(css("#hint")) == ["Gravel: bone dry"]
  tab.click("Replant")
  redraw(tab)
  painted = mean_color(tab, in_planter(2, 23, 22), in_planter(2, 32, 22))
  untouched = color_near(tab, in_planter(2, 8, 22))
  expect painted.r - painted.b < 25 and untouched.r - untouched.b > 50
  expect card_titles(tab)[2] == "Your own mix"
}

test "a can that's held over a planter is drawn there, and darkens the soil below" {
  set_time_limit(8m)
  tab = open_garden()
  point_at(tab, in_planter(1, 31, -20))
  tab.pointer_down()
  wait(1s)
  redraw(tab)
  expect color_at(tab, in_planter(1, 43, -24)).is_red()
  expect color_near(tab, in_planter(1, 32, 6)).brightness() < 90
  expect figures(tab, "#planter-2 dd").sum() > 450
}

test "the root's view shows dry, moist and airless soil in the legend's colors" {
  set_time_limit(8m)
  tab = open_garden()
  wait(4s)
  tab.click("Root's view")
  wait(500ms)
  redraw(tab)
  (dry, moist) = (color_at(tab, in_planter(2, 30, 22)), color_at(tab, in_planter(1, 12, 7)))
  airless = color_at(tab, in_planter(0, 10, 14))
  expect dry.r > dry.g + 30 and moist.g > moist.r + 40 and airless.is_water()
  expect tab.texts(css(".legend span")) == ["too dry", "just right", "no air"]
}

test "a close-up puts one planter in the middle, and the pointer still finds its soil" {
  set_time_limit(8m)
  tab = open_garden()
  tab.click("Look closely at planter 2")
  wait(2s)
  box = tab.bounding_box(css("canvas"))
  (x, y) = (box.width / 2.0, box.height * 0.68)
  redraw(tab)
  sand = tab.color_at(css("canvas"), x, y)
  expect sand.r > 215 and sand.g > 195 and sand.b < 185
  tab.point_at(css("canvas"), x, y)
  wait(100ms)
  expect tab.texts(css("#hint")) == ["Sand: bone dry"]
}

test "the brush is outlined where the pointer is" {
  set_time_limit(8m)
  tab = open_garden()
  tab.click("Sand")
  point_at(tab, in_planter(2, 26, 20))
  redraw(tab)
  edge = colors_along(tab, in_planter(2, 28.2, 20), in_planter(2, 28.4, 20), 3)
  expect edge.any(color => color.b > 170) and color_at(tab, in_planter(2, 26, 20)).b < 150
}

test "a layer's band is outlined while it's dragged, over soil that hasn't changed yet" {
  set_time_limit(8m)
  tab = open_garden()
  for control in ["Sand", "Layer"] { tab.click(control) }
  drag_between(tab, 2, 18, 22)
  redraw(tab)
  for y in [F32(22), 26] {
    edge = colors_along(tab, in_planter(2, 26, y - 0.1), in_planter(2, 26, y + 0.1), 3)
    expect edge.any(color => color.b > 170)
  }

  expect color_near(tab, in_planter(2, 33, 24)).brightness() < 160
  tab.pointer_up()
  redraw(tab)
  expect color_near(tab, in_planter(2, 33, 24)).brightness() > 185
}

test "a watered plant bears red fruit, while one that's left dry hangs brown" {
  set_time_limit(15m)
  tab = open_garden()
  tab.type("Watering for planter 1", "By hand")
  tab.type("Watering for planter 3", "By hand")
  tab.click("12×")
  wait(29s)
  redraw(tab)
  expect tab.texts(css(".condition")) == ["Dead", "Thriving", "Dead"]
  truss = colors_along(tab, in_planter(1, 12, -5), in_planter(1, 16, -6), 4)
  expect truss.any(color => color.is_red())
  hanging = colors_along(tab, in_planter(0, 15, -2), in_planter(0, 22, -2), 8)
  expect hanging.any(color => color.r > color.g + 15)
  expect not hanging.any(color => color.g > color.r + 40)
}

test "a second finger doesn't draw a line from the first" {
  set_time_limit(8m)
  tab = open_garden()
  tab.click("Clay")
  (first, second) = (on_canvas(tab, in_planter(0, 18, 25)), on_canvas(tab, in_planter(2, 30, 25)))
  tab.finger_down(css("canvas"), first.0, first.1)
  tab.finger_down(css("canvas"), second.0, second.1, finger: 2)
  tab.finger_move(css("canvas"), second.0, second.1 - 5.0, finger: 2)
  expect card_titles(tab) == ["Your own mix", "Layer cake", "Mulched loam"]
}

test "a hole that's dug under a full pot is dry, and one that's watered holds a puddle" {
  set_time_limit(8m)
  tab = open_garden()
  wait(2s)
  tab.click("Pause")
  tab.click("Dig")
  for at in [in_planter(2, 12, 23), in_planter(1, 30, 10)] {
    point_at(tab, at)
    tab.pointer_down()
    tab.pointer_up()
  }

  wait(100ms)
  tab.press("1")
  tab.pointer_down()
  wait(1s)
  tab.pointer_up()
  redraw(tab)
  expect color_at(tab, in_planter(1, 30, 10)).is_water()
  expect color_at(tab, in_planter(2, 12, 15)).is_water()
  expect not color_at(tab, in_planter(2, 12, 22)).is_water()
}

test "a hollow under a pot looks empty while it's all but dry, and then fills from the bottom" {
  set_time_limit(15m)
  tab = open_garden()
  tab.type("Experiment", "Can, drip or pot")
  for control in ["Pause", "Dig"] { tab.click(control) }
  point_at(tab, in_planter(2, 7, 26))
  tab.pointer_down()
  point_at(tab, in_planter(2, 14, 26))
  tab.pointer_up()
  wait(100ms)
  for control in ["Replant", "12×"] { tab.click(control) }
  wait(2500ms)
  tab.click("Pause")
  expect tab.is_visible("Day 2, 13:00")
  for (view_name, focus) in [("Look closely at planter 3", some(2)), ("All", none)] {
    tab.click(view_name)
    wait(2s)
    redraw(tab)
    expect color_at(tab, in_planter(2, 12, 16), focus: focus).is_water()
    for y in [F32(20), 23, 27] {
      expect not [F32(9), 12, 14].any(
        x => color_at(tab, in_planter(2, x, y), focus: focus).is_water()
      )
    }
  }

  // That's 900 mL, and then about ten minutes.
  tab.click(role(:button, "Can"))
  point_at(tab, in_planter(2, 4, 10))
  tab.pointer_down()
  wait(3s)
  tab.pointer_up()
  tab.click("1×")
  wait(200ms)
  tab.click("Pause")
  redraw(tab)
  expect color_at(tab, in_planter(2, 8.5, 27.3)).is_water()
  expect not color_at(tab, in_planter(2, 8.5, 19)).is_water()
}

test "water that drains collects in the bowl below its own planter" {
  set_time_limit(8m)
  tab = open_garden()
  tab.type("Experiment", "Clay, loam, gravel")
  point_at(tab, in_planter(2, 18, -10))
  tab.pointer_down()
  wait(5s)
  redraw(tab)
  expect color_at(tab, in_planter(2, 18, 46.8)).is_water()
  expect not color_at(tab, in_planter(1, 18, 46.8)).is_water()
}

test "with Reuse on, the bowl empties and the barrel rises in the morning" {
  set_time_limit(8m)
  tab = open_garden()
  tab.type("Experiment", "Clay, loam, gravel")
  wait(100ms)
  tab.click("Reuse for planter 3")
  point_at(tab, in_planter(2, 18, -10))
  tab.pointer_down()
  wait(15s)
  tab.pointer_up()
  wait(8s)
  redraw(tab)
  (in_bowl, in_barrel) = (in_planter(2, 18, 46.8), vec2(23, 17))
  expect color_at(tab, in_bowl).is_water() and not color_at(tab, in_barrel).is_water()
  wait(2s)
  redraw(tab)
  expect not color_at(tab, in_bowl).is_water() and color_at(tab, in_barrel).is_water()
}

test "the season goes on when the GPU is lost, and is drawn again when it's back" {
  set_time_limit(8m)
  tab = open_garden()
  wait(1s)
  tab.lose_gpu(missing_for: 1s)
  wait(3s)
  redraw(tab)
  expect tab.is_visible("Day 1, 11:00") and color_at(tab, vec2(23, 30)).is_water()
}

test "the page fits a phone, and starts there with a close-up of one planter" {
  set_time_limit(8m)
  tab = open_phone(390, has_gpu: false, has_touch: false)
  expect not tab.overflows_horizontally(css("html"))
  expect tab.attribute("Look closely at planter 1", "aria-pressed") == "true"

  // This is only a narrow window, with a mouse.
  expect tool_shown(tab) == ["Can"]
}

test "a phone opens with Look, whose button fits, and the Can pours there once it's chosen" {
  set_time_limit(8m)
  width = each(320, 390)
  tab = open_phone(width)
  expect tool_shown(tab) == ["Look"]
  expect not tab.overflows_horizontally(css("html, .tools, .tools button, #hint"))

  for control in ["Pause", "Replant", "Can"] { tab.tap(role(:button, control)) }
  wait(100ms)
  tab.finger_down(css("canvas"), 160.0, 250.0)
  picture = tab.bounding_box(css("canvas"))
  tab.finger_move(css("canvas"), 160.0, 80.0)
  wait(1s)
  tab.finger_up()
  wait(100ms)
  expect tab.texts(css("#planter-1 .books p")) == ["= 468 of 8,000 mL"]
  expect tab.bounding_box(css("canvas")) == picture
}

test "on a phone, a finger reads the soil and scrolls the page, and spoils no trial" {
  set_time_limit(8m)
  tab = open_phone(390)
  (picture, cards) = (tab.bounding_box(css("canvas")), tab.bounding_box(css(".cards")))

  // This is the seedling's root ball, in the second planter, whose drip gives 19 mL an hour.
  tab.tap("Look closely at planter 2")
  wait(1s)
  (x, y) = (picture.width / 2.0, picture.height * 0.42)
  tab.finger_down(css("canvas"), x, y)
  wait(900ms)
  expect tab.has_text(css("#hint"), "% full, with") and tab.has_text(css("#hint"), "cm of suction")
  tab.finger_up()

  tab.finger_down(css("canvas"), x, picture.height * 0.9)
  tab.finger_move(css("canvas"), x, picture.height * 0.1)
  tab.finger_up()
  expect tab.bounding_box(css(".cards")).y < cards.y - 200.0

  tab.tap("Pause")
  wait(100ms)
  expect figures(tab, "#planter-2 dd").sum() < 168 + 3 * 19 and tab.is_disabled("Undo")
  tab.tap("Notebook")
  expect tab.texts(css("dialog .marks")) == List.filled(3, "Unfinished")
}

test "until a tool is chosen on a phone or a tablet, no touch of the picture changes anything" {
  set_time_limit(8m)
  (width, height) = each((320, 640), (844, 390), (820, 1180), (1366, 1024))
  tab = open_phone(width, height)
  for control in ["Pause", "Layer"] { tab.tap(control) }
  wait(100ms)
  cards = tab.texts(css(".cards"))
  var rng = random.new(width)
  for _ in 0..12 {
    // A finger has to land on a part of the picture that's in the window.
    picture = tab.bounding_box(css("canvas"))
    (top, bottom) = (max(-picture.y, 0.0), min(F64(height) - picture.y, picture.height))
    if bottom - top < 20.0 { break }
    tab.finger_down(css("canvas"), picture.width * rng.float(), top + (bottom - top) * rng.float())
    wait(100ms * rng.below(3))
    if rng.below(3) > 0 {
      tab.finger_move(
        css("canvas"),
        picture.width * rng.float(),
        top + (bottom - top) * rng.float(),
      )
    }

    tab.finger_up()
    wait(100ms)
    expect tab.texts(css(".cards")) == cards and tab.is_disabled("Undo")
  }
}

test "on a phone, a finger lays a layer, undoes it and copies, and the dialogs fit" {
  set_time_limit(8m)
  tab = open_phone(each(320, 390), has_gpu: false)
  for control in ["Pause", "Sand", "Layer"] { tab.tap(control) }
  wait(1s)
  picture = tab.bounding_box(css("canvas"))
  tab.finger_down(css("canvas"), 40.0, picture.height * 0.7)
  tab.finger_move(css("canvas"), 40.0, picture.height * 0.8)
  tab.finger_up()
  expect card_titles(tab)[0] == "Your own mix"
  tab.tap("Undo")
  tab.tap("Copy planter 1 to planter 3")
  for opener in ["Help", "Notebook"] {
    tab.tap(opener)
    expect not tab.overflows_horizontally(css("html, dialog"))
    if opener == "Notebook" { tab.tap("Copy season 1's planter 1 to planter 2") }
    tab.tap("Close")
  }

  expect card_titles(tab) == List.filled(3, "Loam over gravel")
}

test "on a phone, each Reuse switch is on its card, and a finger works it" {
  set_time_limit(8m)
  width = each(320, 390)
  tab = open_phone(width, has_gpu: false)
  labels = tab.bounding_boxes(css(".foot label"))
  expect labels.size == 3
    and labels.all(box => box.x + box.width < F64(width) and box.height > 30.0)
  tab.tap("Reuse for planter 3")
  expect reuse_switches(tab) == [false, false, true]
}

test "no control lies over the picture, so none can hide a plant or a planter" {
  set_time_limit(8m)
  tab = open_without_picture()
  for (width, height) in [(1280, 800), (1920, 1080), (1000, 680), (768, 1024), (390, 800)] {
    tab.resize(width, height)
    picture = tab.bounding_box(css("canvas"))
    controls = tab.bounding_boxes(css("button, select, input"))
    expect controls.size > 20 and not controls.any(control => control.overlaps(picture))
  }
}

test "the page fits windows from a small phone's up, whichever hint it shows" {
  set_time_limit(8m)
  tab = open_without_picture()
  tab.type("Watering for planter 1", "Drip")
  tab.click("Pause")
  wait(100ms)
  expect tab.has_text(css("#planter-1"), "Watered ahead")
  for width in [320, 341, 360, 641, 901, 1120, 1181] {
    tab.resize(width, 700)
    for tool in Tool.all {
      tab.press("{Int(tool) + 1}")
      expect not tab.overflows_horizontally(css("html"))
    }
  }
}
