// How the page opens on a phone or a tablet, and what a finger does there.
import random
import test_tabs { css, role, wait }
import ./helpers/pictures { open_garden }
import ./helpers/tabs {
  card_titles, figures, in_planter, on_canvas, open_phone, reuse_switches, tool_shown,
}

with test_tabs

test "the page fits a phone, and starts there with a close-up of one planter" {
  set_time_limit(8m)
  tab = open_phone(390, has_gpu: false, has_touch: false)
  expect not tab.overflows_horizontally(css("html"))
  expect tab.attribute("Look closely at planter 1", "aria-pressed") == "true"

  // This is only a narrow window, with a mouse.
  expect tool_shown(tab) == ["Can"]
}

test "a phone opens with Look, whose button fits, and the Can pours there once it's chosen" {
  set_time_limit(8m)
  width = each(320, 390)
  tab = open_phone(width)
  expect tool_shown(tab) == ["Look"]
  expect not tab.overflows_horizontally(css("html, .tools, .tools button, #hint"))

  for control in ["Pause", "Replant", "Can"] { tab.tap(role(:button, control)) }
  wait(100ms)
  tab.finger_down(css("canvas"), 160.0, 250.0)
  picture = tab.bounding_box(css("canvas"))
  tab.finger_move(css("canvas"), 160.0, 80.0)
  wait(1s)
  tab.finger_up()
  wait(100ms)
  expect tab.texts(css("#planter-1 .books p")) == ["= 468 of 8,000 mL"]
  expect tab.bounding_box(css("canvas")) == picture
}

test "on a phone, a finger reads the soil and scrolls the page, and spoils no trial" {
  set_time_limit(8m)
  tab = open_phone(390)
  (picture, cards) = (tab.bounding_box(css("canvas")), tab.bounding_box(css(".cards")))

  // This is the seedling's root ball, in the second planter, whose drip gives 19 mL an hour.
  tab.tap("Look closely at planter 2")
  wait(1s)
  (x, y) = (picture.width / 2.0, picture.height * 0.42)
  tab.finger_down(css("canvas"), x, y)
  wait(900ms)
  expect tab.has_text(css("#hint"), "% full, with") and tab.has_text(css("#hint"), "cm of suction")
  tab.finger_up()

  tab.finger_down(css("canvas"), x, picture.height * 0.9)
  tab.finger_move(css("canvas"), x, picture.height * 0.1)
  tab.finger_up()
  expect tab.bounding_box(css(".cards")).y < cards.y - 200.0

  tab.tap("Pause")
  wait(100ms)
  expect figures(tab, "#planter-2 dd").sum() < 168 + 3 * 19 and tab.is_disabled("Undo")
  tab.tap("Notebook")
  expect tab.texts(css("dialog .marks")) == List.filled(3, "Unfinished")
}

test "until a tool is chosen on a phone or a tablet, no touch of the picture changes anything" {
  set_time_limit(8m)
  (width, height) = each((320, 640), (844, 390), (820, 1180), (1366, 1024))
  tab = open_phone(width, height)
  for control in ["Pause", "Layer"] { tab.tap(control) }
  wait(100ms)
  cards = tab.texts(css(".cards"))
  var rng = random.new(width)
  for _ in 0..12 {
    // A finger has to land on a part of the picture that's in the window.
    picture = tab.bounding_box(css("canvas"))
    (top, bottom) = (max(-picture.y, 0.0), min(F64(height) - picture.y, picture.height))
    if bottom - top < 20.0 { break }
    tab.finger_down(css("canvas"), picture.width * rng.float(), top + (bottom - top) * rng.float())
    wait(100ms * rng.below(3))
    if rng.below(3) > 0 {
      tab.finger_move(
        css("canvas"),
        picture.width * rng.float(),
        top + (bottom - top) * rng.float(),
      )
    }

    tab.finger_up()
    wait(100ms)
    expect tab.texts(css(".cards")) == cards and tab.is_disabled("Undo")
  }
}

test "on a phone, a finger lays a layer, undoes it and copies, and the dialogs fit" {
  set_time_limit(8m)
  tab = open_phone(each(320, 390), has_gpu: false)
  for control in ["Pause", "Sand", "Layer"] { tab.tap(control) }
  wait(1s)
  picture = tab.bounding_box(css("canvas"))
  tab.finger_down(css("canvas"), 40.0, picture.height * 0.7)
  tab.finger_move(css("canvas"), 40.0, picture.height * 0.8)
  tab.finger_up()
  expect card_titles(tab)[0] == "Your own mix"
  tab.tap("Undo")
  tab.tap("Copy planter 1 to planter 3")
  for opener in ["Help", "Notebook"] {
    tab.tap(opener)
    expect not tab.overflows_horizontally(css("html, dialog"))
    if opener == "Notebook" { tab.tap("Copy season 1's planter 1 to planter 2") }
    tab.tap("Close")
  }

  expect card_titles(tab) == List.filled(3, "Loam over gravel")
}

test "on a phone, each Reuse switch is on its card, and a finger works it" {
  set_time_limit(8m)
  width = each(320, 390)
  tab = open_phone(width, has_gpu: false)
  labels = tab.bounding_boxes(css(".foot label"))
  expect labels.size == 3
    and labels.all(box => box.x + box.width < F64(width) and box.height > 30.0)
  tab.tap("Reuse for planter 3")
  expect reuse_switches(tab) == [false, false, true]
}

test "a second finger doesn't draw a line from the first" {
  set_time_limit(8m)
  tab = open_garden()
  tab.click("Clay")
  (first, second) = (on_canvas(tab, in_planter(0, 18, 25)), on_canvas(tab, in_planter(2, 30, 25)))
  tab.finger_down(css("canvas"), first.0, first.1)
  tab.finger_down(css("canvas"), second.0, second.1, finger: 2)
  tab.finger_move(css("canvas"), second.0, second.1 - 5.0, finger: 2)
  expect card_titles(tab) == ["Your own mix", "Layer cake", "Mulched loam"]
}
