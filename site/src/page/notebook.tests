import test_tabs { BrowserTab, becomes_true, css, wait }
import ../pictures { figures, open_without_picture }

with test_tabs

fn cells(tab: BrowserTab, column: Int) -> List<Text> {
  tab.texts(css("dialog tbody td:nth-child({column})"))
}

test "the notebook agrees with the cards, and keeps a season after it's replaced" {
  set_time_limit(4m)
  tab = open_without_picture()
  tab.click("12×")
  wait(2100ms)
  tab.click("Pause")
  wait(100ms)
  [drunk, _, evaporated, drained] = figures(tab, "#planter-1 dd") else panic("four figures")

  // Only the first of these two seasons has lasted long enough to be kept.
  tab.click("Replant")
  wait(100ms)
  tab.type("Experiment", "Can, drip or pot")
  wait(100ms)
  tab.click("Notebook")
  expect cells(tab, 3) == ["2", "2", "2", "1", "1", "1"]
  expect cells(tab, 1) == ["Loam", "Loam", "Loam", "Loam over gravel", "Layer cake", "Mulched loam"]
  expect cells(tab, 2)[..3] == ["Can", "Drip", "Clay pot"]
  expect [6, 7, 8].map(column => cells(tab, column)[3]) == ["{drunk}", "{evaporated}", "{drained}"]
  expect tab.texts(css("#verdict")) == ["All three are tied, with 0.0 healthy days."]
}

test "a season isn't credited to the watering that was chosen for the next one" {
  set_time_limit(4m)
  tab = open_without_picture()
  tab.click("12×")
  wait(2100ms)
  tab.click("Pause")
  tab.type("Watering for planter 1", "Clay pot")
  wait(100ms)
  tab.click("Replant")
  wait(100ms)
  tab.click("Notebook")
  expect cells(tab, 2) == ["Clay pot", "Drip", "Clay pot", "Can", "Drip", "Clay pot"]
}

test "a season is written down once, even if Replant is clicked twice in one frame" {
  set_time_limit(4m)
  tab = open_without_picture()
  tab.click("12×")
  wait(2100ms)

  tab.double_click("Replant")
  wait(100ms)
  tab.click("Notebook")
  expect cells(tab, 3) == ["2", "2", "2", "1", "1", "1"]
}

test "the notebook opens once when the last plant dies, and names the winner" {
  set_time_limit(4m)
  tab = open_without_picture()
  tab.type("Experiment", "Clay, loam, gravel")
  for planter in 1..=3 { tab.type("Watering for planter {planter}", "By hand") }
  tab.click("12×")
  wait(4s)
  expect not tab.is_visible("The season is over")
  expect becomes_true(20s, () => tab.is_visible("The season is over"))
  expect tab.texts(css(".condition")) == ["Dead", "Dead", "Dead"]
  expect tab.texts(css("#verdict"))[0].starts_with("Planter 2 did best")

  rows = tab.texts(css("dialog tbody td"))
  tab.click("Close")
  wait(500ms)
  expect not tab.is_visible("The season is over")

  // The soil goes on drying, and the gardener gets ready for the next season. Neither changes this
  // one.
  tab.type("Watering for planter 1", "Drip")
  wait(2s)
  tab.click("Notebook")
  expect tab.texts(css("dialog tbody td")) == rows
  tab.click("Start a new season")
  wait(100ms)
  tab.click("Notebook")
  expect rows.size == 24 and tab.texts(css("dialog tbody td"))[24..] == rows
}
