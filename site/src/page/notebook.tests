import test_tabs { BrowserTab, becomes_true, css, role, wait }
import ../tests/helpers/tabs {
  card_titles, cells, drag_between, figures, in_planter, open_without_picture, point_at,
  reuse_switches,
}

with test_tabs

test "the notebook agrees with the cards, and keeps a season after it's replaced" {
  set_time_limit(4m)
  tab = open_without_picture()
  tab.click("12×")
  wait(2100ms)
  tab.click("Pause")
  wait(100ms)
  [drunk, stored, evaporated, drained] = figures(tab, "#planter-1 dd") else panic("four figures")

  // Only the first of these two seasons has lasted long enough to be kept.
  tab.click("Replant")
  wait(100ms)
  tab.type("Experiment", "Can, drip or pot")
  wait(100ms)
  tab.click("Notebook")
  expect cells(tab, "Season") == ["2", "2", "2", "1", "1", "1"]
  expect cells(tab, "Soil")
    == ["Loam", "Loam", "Loam", "Loam over gravel", "Layer cake", "Mulched loam"]
  expect cells(tab, "Watering")[..3] == ["Can", "Drip", "Clay pot"]
  expect ["Drunk", "Stored", "Evaporated", "Drained"].map(heading => cells(tab, heading)[3])
    == [drunk, stored, evaporated, drained].map(water => water.with_commas())
  expect tab.texts(css("#verdict")) == ["All three are tied, with 0.0 healthy days."]
}

test "a season isn't credited to the watering that was chosen for the next one" {
  set_time_limit(4m)
  tab = open_without_picture()
  tab.click("12×")
  wait(2100ms)
  tab.click("Pause")
  tab.type("Watering for planter 1", "Clay pot")
  wait(100ms)
  tab.click("Replant")
  wait(100ms)
  tab.click("Notebook")
  expect cells(tab, "Watering") == ["Clay pot", "Drip", "Clay pot", "Can", "Drip", "Clay pot"]
}

test "a season is written down once, even if Replant is clicked twice in one frame" {
  set_time_limit(4m)
  tab = open_without_picture()
  tab.click("12×")
  wait(2100ms)

  tab.double_click("Replant")
  wait(100ms)
  tab.click("Notebook")
  expect cells(tab, "Season") == ["2", "2", "2", "1", "1", "1"]
}

test "the notebook opens once when the last plant dies, and names the winner" {
  set_time_limit(4m)
  tab = open_without_picture()
  tab.type("Experiment", "Clay, loam, gravel")
  for planter in 1..=3 { tab.type("Watering for planter {planter}", "By hand") }
  tab.click("12×")
  wait(4s)
  expect not tab.is_visible("The season is over")
  expect becomes_true(20s, () => tab.is_visible("The season is over"))
  expect tab.texts(css(".condition")) == ["Dead", "Dead", "Dead"]
  expect tab.texts(css("#verdict"))[0].starts_with("Planter 2 did best")

  rows = tab.texts(css("dialog tbody td"))
  tab.click("Close")
  wait(500ms)
  expect not tab.is_visible("The season is over")

  // The soil goes on drying, and the gardener gets ready for the next season. Neither changes this
  // one.
  tab.type("Watering for planter 1", "Drip")
  wait(2s)
  tab.click("Notebook")
  expect tab.texts(css("dialog tbody td")) == rows
  tab.click("Start a new season")
  wait(100ms)
  tab.click("Notebook")
  expect rows.size == 36 and tab.texts(css("dialog tbody td"))[36..] == rows
}

test "a row is marked if its season was cut short, or its plant was poured on or had two rations" {
  set_time_limit(4m)
  tab = open_without_picture()
  point_at(tab, in_planter(1, 18, -20))
  tab.pointer_down()
  wait(200ms)
  tab.pointer_up()
  tab.click("12×")
  wait(4s)
  tab.click("Replant")
  wait(2s)
  tab.type("Daily ration", "300")
  wait(2s)
  for control in ["Pause", "Replant"] { tab.click(control) }

  // No time has passed in the third season, so its rows have whatever ration is set.
  tab.type("Daily ration", "125")
  wait(100ms)
  tab.click("Notebook")
  (cut_short, both) = ("Unfinished", "Changed Unfinished")
  expect cells(tab, "Marks")
    == [cut_short, cut_short, cut_short, both, both, both, cut_short, both, cut_short]
  expect cells(tab, "Ration") == [125, 300, 450].flat_map(ml => List.filled(3, "{ml} mL a day"))
}

test "a saved row says that it had Reuse, and a copy of it turns that on" {
  set_time_limit(4m)
  tab = open_without_picture()
  for control in ["Reuse for planter 2", "Replant", "12×"] { tab.click(control) }
  wait(2100ms)
  for control in ["Replant", "Reuse for planter 2"] { tab.click(control) }
  wait(100ms)
  tab.reload()
  expect reuse_switches(tab) == [false, false, false]
  tab.click("Notebook")
  expect cells(tab, "Watering") == ["Can", "Drip", "Clay pot", "Can", "Drip, Reuse", "Clay pot"]
  for control in ["Copy season 1's planter 2 to planter 1", "Close"] { tab.click(control) }
  expect reuse_switches(tab) == [true, false, false]
}

// The materials in each row's picture.
fn pictured(tab: BrowserTab, row: Int) -> List<Text> {
  ["clay", "loam", "sand", "gravel", "terracotta"].filter_map(name => {
    is_drawn = tab.count(css("dialog tbody tr[aria-rowindex='{row + 2}'] path.of-{name}")) > 0
    if is_drawn { Text(name) } else { none }
  })
}

test "a finished row keeps its figures and its arrangement, and can be copied in another experiment" {
  set_time_limit(15m)
  tab = open_without_picture()
  tab.type("Experiment", "Clay, loam, gravel")
  tab.click("12×")
  expect becomes_true(80s, () => tab.is_visible("The season is over"))
  expect cells(tab, "Ration") == List.filled(3, "450 mL a day")
  expect cells(tab, "Stored") == ["1,534", "569", "156"] and cells(tab, "Marks") == ["", "", ""]
  for row in 0..3 {
    water = ["Drunk", "Stored", "Evaporated", "Drained"].map(heading => cells(tab, heading)[row])
    expect water.sum(text => text.replace(",", "").to_int() else panic("not a number")) == 8000
  }

  for control in ["Close", "Pause", "Sand"] { tab.click(role(:button, control)) }
  drag_between(tab, 0, 5, 20)
  tab.pointer_up()
  tab.click("Replant")
  expect card_titles(tab)[0] == "Your own mix"
  tab.click("Notebook")
  expect pictured(tab, 0) == ["clay", "sand"] and pictured(tab, 3) == ["clay"]
  expect cells(tab, "Marks")[3] == ""

  tab.click("Close")
  tab.type("Experiment", "Three gardeners")
  tab.click("Replace them")
  tab.click("Notebook")
  wait(100ms)
  expect pictured(tab, 2) == ["clay", "loam", "gravel", "terracotta"]
  tab.click("Copy season 1's planter 1 to planter 3")
  wait(100ms)
  expect tab.texts(css("#copied")) == ["Planter 3 is now arranged as planter 1 was in season 1."]
  expect pictured(tab, 2) == ["clay"] and pictured(tab, 3) == ["clay"]
  expect tab.count(role(:img, "Clay, with a dripper at 13 cm")) == 2

  tab.click("Close")
  expect card_titles(tab) == ["Loam over gravel", "Layer cake", "Clay"]
  tab.click("Undo")
  expect card_titles(tab)[2] == "Mulched loam"
}

test "pouring on a dead plant shows on its card and not in its row, however the season ends" {
  set_time_limit(15m)
  (tab, is_cut_short) = (open_without_picture(), each(true, false))
  tab.type("Experiment", "Can, drip or pot")
  tab.type("Watering for planter 1", "By hand")
  for control in ["Replant", "12×"] { tab.click(control) }
  wait(14s)
  expect tab.has_text(css("#clock"), "Day 8,") and tab.texts(css(".condition"))[0] == "Dead"

  point_at(tab, in_planter(0, 18, -20))
  tab.pointer_down()
  wait(3s)
  tab.pointer_up()
  wait(100ms)
  expect tab.texts(css("#planter-1 .books p")) == ["= 1,068 of 8,000 mL"]
  if is_cut_short {
    expect tab.has_text(css("#clock"), "Day 9,")
    tab.click("Replant")
  } else {
    expect becomes_true(80s, () => tab.is_visible("The season is over"))
  }

  tab.reload()
  wait(100ms)
  tab.click("Notebook")
  headings = ["Healthy days", "Drunk", "Stored", "Evaporated", "Drained", "Marks"]
  expect headings.map(heading => cells(tab, heading)[3]) == ["0.7", "55", "75", "38", "0", ""]
}

// A first visit, with the clock stopped at the start of this experiment.
fn open_experiment(title: Str) -> BrowserTab {
  tab = open_without_picture()
  tab.click("Pause")
  tab.type("Experiment", title)
  tab.click("Replant")
  wait(100ms)
  tab
}

// At the usual speed, each hour takes a second. The clock is then stopped again.
fn run_for_hours(tab: BrowserTab, hours: Int) {
  tab.click("1×")
  wait(1s * hours)
  tab.click("Pause")
}

// A row's water, as drunk, stored, evaporated and drained.
fn water_in_row(tab: BrowserTab, row: Int) -> List<Text> {
  ["Drunk", "Stored", "Evaporated", "Drained"].map(heading => cells(tab, heading)[row])
}

test "on a small ration the drip does best, as in the README's example" {
  set_time_limit(15m)
  tab = open_experiment("Can, drip or pot")
  tab.type("Daily ration", "100")
  for control in ["Replant", "12×"] { tab.click(control) }
  expect becomes_true(80s, () => tab.is_visible("The season is over"))
  expect tab.texts(css("#verdict")) == ["Planter 2 did best, with 7.1 healthy days."]
  expect cells(tab, "Watering") == ["Can", "Drip", "Clay pot"]
  expect cells(tab, "Healthy days") == ["2.4", "7.1", "0.7"] and cells(tab, "Marks") == ["", "", ""]
  expect water_in_row(tab, 0) == ["600", "256", "512", "0"]
  expect water_in_row(tab, 1) == ["1,900", "101", "526", "0"]
  expect water_in_row(tab, 2) == ["79", "638", "30", "0"]
}

test "a saved row names every way that it was watered, and a copy of it takes only the last" {
  set_time_limit(4m)
  tab = open_experiment("Can, drip or pot")
  for (hours, method) in [(3, "Can"), (1, "Drip")] {
    run_for_hours(tab, hours)
    tab.type("Watering for planter 2", method)
    tab.click("Reuse for planter 2")
    wait(100ms)
  }

  expect tab.texts(css("#planter-2 .books p")) == ["= 674 of 8,000 mL"]
  expect tab.texts(css("#planter-2 .ahead")) == ["Watered ahead. Resumes Day 2, 10:00"]
  run_for_hours(tab, 20)
  tab.click("Replant")
  wait(100ms)
  tab.reload()
  wait(100ms)
  tab.click("Notebook")
  expect cells(tab, "Watering")[4] == "Drip, Can, Reuse"
  expect water_in_row(tab, 4) == ["77", "497", "100", "0"]
  expect cells(tab, "Marks")[4] == "Changed Unfinished"
  for control in ["Copy season 1's planter 2 to planter 1", "Close"] { tab.click(control) }
  expect not reuse_switches(tab)[0] and tab.value("Watering for planter 1") == "drip"
}

test "a season that's cut short is kept only if it has lasted a whole day" {
  set_time_limit(4m)
  tab = open_experiment("Detours")
  for (hours, seasons) in [(23, "111"), (24, "222111")] {
    run_for_hours(tab, hours)
    tab.click("Replant")
    wait(100ms)
    tab.click("Notebook")
    expect cells(tab, "Season").join("") == seasons
    tab.click("Close")
  }

  tab.click("Notebook")
  expect ["Soil", "Healthy days", "Marks"].map(heading => cells(tab, heading)[3])
    == ["The roof", "0.8", "Unfinished"]
  expect water_in_row(tab, 3) == ["57", "489", "72", "0"]
}
