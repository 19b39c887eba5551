import test_tabs { BrowserTab, css, wait }
import ../pictures { open_without_picture }

with test_tabs

fn clock_after(tab: BrowserTab, speed: Str, time: Duration) -> Text {
  tab.click(speed)
  wait(time)
  tab.texts(css("#clock"))[0]
}

test "the clock runs at the speed that's chosen" {
  set_time_limit(2m)
  tab = open_without_picture()
  expect clock_after(tab, "1×", 2s) == "Day 1, 09:00"
  expect clock_after(tab, "Pause", 5s) == "Day 1, 09:00"
  expect clock_after(tab, "4×", 1s) == "Day 1, 13:00"
  expect clock_after(tab, "12×", 1s) == "Day 2, 01:00"
}

test "choosing an experiment sets out its planters, and asks its question" {
  tab = open_without_picture()
  wait(2s)
  tab.type("Experiment", "Clay, loam, gravel")
  wait(100ms)
  expect tab.texts(css(".cards h2")) == ["Rain barrel", "Clay", "Loam", "Gravel"]
  expect tab.is_visible("The same drip falls on each. Watch the shape of the wet patch.")
  expect tab.is_visible("Day 1, 07:00")
}
