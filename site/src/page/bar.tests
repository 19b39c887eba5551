import test_tabs { BrowserTab, css, wait }
import ../tests/helpers/tabs { card_titles, cells, drag_between, figures, open_without_picture }

with test_tabs

fn clock_after(tab: BrowserTab, speed: Str, time: Duration) -> Text {
  tab.click(speed)
  wait(time)
  tab.texts(css("#clock"))[0]
}

test "the clock runs at the speed that's chosen" {
  set_time_limit(2m)
  tab = open_without_picture()
  expect clock_after(tab, "1×", 2s) == "Day 1, 09:00"
  expect clock_after(tab, "Pause", 5s) == "Day 1, 09:00"
  expect clock_after(tab, "4×", 1s) == "Day 1, 13:00"
  expect clock_after(tab, "12×", 1s) == "Day 2, 01:00"
}

test "choosing an experiment sets out its planters, and asks its question" {
  tab = open_without_picture()
  wait(2s)
  tab.type("Experiment", "Clay, loam, gravel")
  wait(100ms)
  expect tab.texts(css(".cards h2")) == ["Rain barrel", "Clay", "Loam", "Gravel"]
  expect tab.is_visible("The same drip falls on each. Watch the shape of the wet patch.")
  expect tab.is_visible("Day 1, 07:00")
}

test "Undo brings back the soil, but not the water that drained or the time" {
  set_time_limit(2m)
  tab = open_without_picture()
  tab.click("Pause")
  tab.type("Experiment", "Can, drip or pot")
  wait(100ms)
  expect tab.is_disabled("Undo") and clock_after(tab, "1×", 3s) == "Day 1, 10:00"
  for control in ["Pause", "Gravel", "Layer"] { tab.click(control) }
  barrel = figures(tab, "#barrel strong")
  drag_between(tab, 0, 0, 10)
  tab.pointer_up()
  expect card_titles(tab)[0] == "Your own mix" and figures(tab, "#planter-1 dd")[3] == 86

  tab.click("Undo")
  expect card_titles(tab)[0] == "Loam" and figures(tab, "#planter-1 dd")[3] == 86
  expect figures(tab, "#barrel strong") == barrel and tab.is_visible("Day 1, 10:00")
  expect tab.is_disabled("Undo") and tab.is_enabled("Redo")

  tab.click("Copy planter 2 to planter 1")
  wait(100ms)
  expect tab.is_disabled("Redo")
  expect tab.texts(css("#planter-1 .ahead")) == ["Watered ahead. Resumes Day 4, 07:00"]
  tab.click("Undo")
  wait(100ms)
  expect tab.value("Watering for planter 1") == "can"

  // Its row is marked only once its plant has lived on.
  for (marks, speed) in [("Unfinished", "Pause"), ("Changed Unfinished", "1×")] {
    _ = clock_after(tab, speed, 100ms)
    tab.click("Notebook")
    expect cells(tab, "Marks") == [marks, "Unfinished", "Unfinished"]
    tab.click("Close")
  }
}
