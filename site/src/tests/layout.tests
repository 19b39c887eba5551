// How the page fits windows of every size.
import test_tabs { css, wait }
import ../controls { Tool }
import ./helpers/tabs { open_without_picture }

with test_tabs

test "no control lies over the picture, so none can hide a plant or a planter" {
  set_time_limit(8m)
  tab = open_without_picture()
  for (width, height) in [(1280, 800), (1920, 1080), (1000, 680), (768, 1024), (390, 800)] {
    tab.resize(width, height)
    picture = tab.bounding_box(css("canvas"))
    controls = tab.bounding_boxes(css("button, select, input"))
    expect controls.size > 20 and not controls.any(control => control.overlaps(picture))
  }
}

test "the page fits windows from a small phone's up, whichever hint it shows" {
  set_time_limit(8m)
  tab = open_without_picture()
  tab.type("Watering for planter 1", "Drip")
  tab.click("Pause")
  wait(100ms)
  expect tab.has_text(css("#planter-1"), "Watered ahead")
  for width in [320, 341, 360, 641, 901, 1120, 1181] {
    tab.resize(width, 700)
    for tool in Tool.all {
      tab.press("{Int(tool) + 1}")
      expect not tab.overflows_horizontally(css("html"))
    }
  }
}
