import test_tabs { BrowserTab, becomes_true, css, wait }
import ../pictures { cells, figures, in_planter, open_without_picture, point_at }

with test_tabs

test "the notebook agrees with the cards, and keeps a season after it's replaced" {
  set_time_limit(4m)
  tab = open_without_picture()
  tab.click("12×")
  wait(2100ms)
  tab.click("Pause")
  wait(100ms)
  [drunk, stored, evaporated, drained] = figures(tab, "#planter-1 dd") else panic("four figures")

  // Only the first of these two seasons has lasted long enough to be kept.
  tab.click("Replant")
  wait(100ms)
  tab.type("Experiment", "Can, drip or pot")
  wait(100ms)
  tab.click("Notebook")
  expect cells(tab, "Season") == ["2", "2", "2", "1", "1", "1"]
  expect cells(tab, "Soil")
    == ["Loam", "Loam", "Loam", "Loam over gravel", "Layer cake", "Mulched loam"]
  expect cells(tab, "Watering")[..3] == ["Can", "Drip", "Clay pot"]
  expect ["Drunk", "Stored", "Evaporated", "Drained"].map(heading => cells(tab, heading)[3])
    == [drunk, stored, evaporated, drained].map(water => water.with_commas())
  expect tab.texts(css("#verdict")) == ["All three are tied, with 0.0 healthy days."]
}

test "a season isn't credited to the watering that was chosen for the next one" {
  set_time_limit(4m)
  tab = open_without_picture()
  tab.click("12×")
  wait(2100ms)
  tab.click("Pause")
  tab.type("Watering for planter 1", "Clay pot")
  wait(100ms)
  tab.click("Replant")
  wait(100ms)
  tab.click("Notebook")
  expect cells(tab, "Watering") == ["Clay pot", "Drip", "Clay pot", "Can", "Drip", "Clay pot"]
}

test "a season is written down once, even if Replant is clicked twice in one frame" {
  set_time_limit(4m)
  tab = open_without_picture()
  tab.click("12×")
  wait(2100ms)

  tab.double_click("Replant")
  wait(100ms)
  tab.click("Notebook")
  expect cells(tab, "Season") == ["2", "2", "2", "1", "1", "1"]
}

test "the notebook opens once when the last plant dies, and names the winner" {
  set_time_limit(4m)
  tab = open_without_picture()
  tab.type("Experiment", "Clay, loam, gravel")
  for planter in 1..=3 { tab.type("Watering for planter {planter}", "By hand") }
  tab.click("12×")
  wait(4s)
  expect not tab.is_visible("The season is over")
  expect becomes_true(20s, () => tab.is_visible("The season is over"))
  expect tab.texts(css(".condition")) == ["Dead", "Dead", "Dead"]
  expect tab.texts(css("#verdict"))[0].starts_with("Planter 2 did best")

  rows = tab.texts(css("dialog tbody td"))
  tab.click("Close")
  wait(500ms)
  expect not tab.is_visible("The season is over")

  // The soil goes on drying, and the gardener gets ready for the next season. Neither changes this
  // one.
  tab.type("Watering for planter 1", "Drip")
  wait(2s)
  tab.click("Notebook")
  expect tab.texts(css("dialog tbody td")) == rows
  tab.click("Start a new season")
  wait(100ms)
  tab.click("Notebook")
  expect rows.size == 33 and tab.texts(css("dialog tbody td"))[33..] == rows
}

test "a row is marked if its season was cut short, or its plant was poured on or had two rations" {
  set_time_limit(4m)
  tab = open_without_picture()
  point_at(tab, in_planter(1, 18, -20))
  tab.pointer_down()
  wait(200ms)
  tab.pointer_up()
  tab.click("12×")
  wait(4s)
  tab.click("Replant")
  wait(2s)
  tab.type("Daily ration", "300")
  wait(2s)
  for control in ["Pause", "Replant"] { tab.click(control) }

  // No time has passed in the third season, so its rows have whatever ration is set.
  tab.type("Daily ration", "125")
  wait(100ms)
  tab.click("Notebook")
  (cut_short, both) = ("Unfinished", "Changed Unfinished")
  expect cells(tab, "Marks")
    == [cut_short, cut_short, cut_short, both, both, both, cut_short, both, cut_short]
  expect cells(tab, "Ration") == [125, 300, 450].flat_map(ml => List.filled(3, "{ml} mL a day"))
}
