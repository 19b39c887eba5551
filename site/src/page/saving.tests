import test_tabs { BrowserTab, becomes_true, css, role, wait }
import ../rules/experiments { Experiment }
import ../tests/helpers/tabs { card_titles, cells, open_without_picture }

with test_tabs

const first_titles: List<Text> = ["Loam over gravel", "Layer cake", "Mulched loam"]

// Lays sand from 5 to 11 cm in the first planter.
fn lay_sand(tab: BrowserTab) {
  for key in ["6", "l"] { tab.press(key) }
  tab.focus(css("canvas"))
  tab.key_down("space")
  tab.press("shift+down")
  tab.key_up("space")
  wait(100ms)
}

fn says_unsaved(tab: BrowserTab) -> Bool { tab.count(role(:alert), showing: "Couldn't save") > 0 }

test "the page reopens on a fresh season, with its experiment, arrangements and ration" {
  set_time_limit(2m)
  tab = open_without_picture()
  tab.type("Experiment", "Detours")
  wait(100ms)
  tab.click("Copy planter 3 to planter 2")
  tab.type("Watering for planter 3", "Clay pot")
  tab.type("Daily ration", "250")
  lay_sand(tab)
  wait(3s)
  tab.reload()
  expect card_titles(tab) == ["Your own mix", "The wick", "The wick"]
  expect tab.value("Experiment") == "detours" and tab.value("Watering for planter 3") == "pot"
  expect tab.is_visible("250 mL a day each") and tab.is_visible("Day 1, 07:00")
  expect tab.is_disabled("Undo") and tab.browser_messages().is_empty()

  tab.press_in(css("canvas"), "down")
  wait(100ms)
  expect tab.texts(css("#hint"))[0].starts_with("Sand")
}

test "neither of two tabs changes the other's planters, and the last to change is what reopens" {
  set_time_limit(2m)
  (first, second) = (open_without_picture(), open_without_picture())
  second.type("Experiment", "Detours")
  wait(100ms)
  lay_sand(first)
  expect card_titles(first) == ["Your own mix", "Layer cake", "Mulched loam"]
  expect card_titles(second) == ["The roof", "The bowl", "The wick"]

  // None of these is a change.
  second.click("Replant")
  second.press_in(css("canvas"), "space")
  wait(100ms)
  third = open_without_picture()
  expect card_titles(third) == card_titles(first)

  second.type("Daily ration", "300")
  third.reload()
  expect card_titles(third) == card_titles(second) and third.is_visible("300 mL a day each")
  expect first.is_visible("450 mL a day each")
}

test "with storage full a layer is laid, and the page says so and asks until it has been saved" {
  set_time_limit(2m)
  (tab, is_mended) = (open_without_picture(), each(false, true))
  tab.set_storage_full(true)
  expect not says_unsaved(tab)
  lay_sand(tab)
  expect card_titles(tab)[0] == "Your own mix" and says_unsaved(tab)

  tab.set_storage_full(not is_mended)
  wait(6s)
  expect says_unsaved(tab) == not is_mended
  tab.reload()
  expect tab.browser_messages().has("Leave site?") == not is_mended
  expect card_titles(tab)[0] == if is_mended { "Your own mix" } else { "Loam over gravel" }
}

test "a change that couldn't be saved doesn't later replace another tab's newer one" {
  set_time_limit(2m)
  (first, second) = (open_without_picture(), open_without_picture())
  first.set_storage_full(true)
  lay_sand(first)
  first.set_storage_full(false)
  second.type("Experiment", "Detours")
  wait(6s)
  expect card_titles(open_without_picture()) == ["The roof", "The bowl", "The wick"]
}

test "nor does it replace one that its tab never heard of" {
  set_time_limit(2m)
  tab = open_without_picture()
  tab.set_storage_full(true)
  lay_sand(tab)
  tab.set_storage_full(false)
  newer = json.encode(Setup.of(:detours, Experiment.detours.arrangements(), 300))
  tab.store(:local, setup_key, newer, is_heard: false)
  wait(6s)
  expect tab.stored(:local, setup_key) == newer
}

test "a save that can't be read opens as a first visit does" {
  set_time_limit(4m)
  tab = open_without_picture()
  tab.type("Experiment", "Detours")
  tab.type("Daily ration", "250")
  wait(100ms)
  saved = tab.stored(:local, setup_key) else panic("nothing was saved")
  damages = [
    (saved, "nonsense"),
    ("250", "5"),
    ("detours", "another"),
    ("aaal", "aal"),
    ("aaal", "aaa?"),
    (`"dripper_x":7`, `"dripper_x":99`),
  ]

  for (sound, damaged) in damages {
    expect saved.contains(sound)
    tab.store(:local, setup_key, saved.replace(sound, damaged))
    tab.reload()
    expect card_titles(tab) == first_titles and tab.is_visible("450 mL a day each")
    expect tab.value("Experiment") == "three_gardeners" and not says_unsaved(tab)
  }
}

// One column of the notebook, with just the first planter's rows.
fn first_rows(tab: BrowserTab, heading: Str) -> List<Text> {
  wait(100ms)
  was_open = tab.count(css("dialog.notebook")) > 0
  if not was_open { tab.click("Notebook") }
  column = cells(tab, heading).chunks(3).map(season => season[0])
  if not was_open { tab.click("Close") }
  column
}

// Runs for just over a day at this ration, and replants.
fn cut_short(tab: BrowserTab, ration: Int) {
  tab.type("Daily ration", "{ration}")
  tab.click("12×")
  wait(2100ms)
  for control in ["Pause", "Replant"] { tab.click(control) }
}

// Nothing is watered, so the season is soon over.
fn start_dry_season(tab: BrowserTab) {
  tab.click("Pause")
  tab.type("Experiment", "Can, drip or pot")
  wait(100ms)
  for planter in 1..=3 { tab.type("Watering for planter {planter}", "By hand") }
  tab.click("Replant")
}

test "an unmarked row gives the same healthy days after a reload, in another experiment" {
  set_time_limit(20m)
  tab = open_without_picture()
  for control in ["Pause", "Replant"] { tab.click(control) }
  tab.type("Daily ration", "250")
  tab.click("12×")
  wait(50s)
  expect becomes_true(40s, () => tab.is_visible("The season is over"))
  expect cells(tab, "Healthy days") == ["13.4", "23.6", "27.1"]
  expect cells(tab, "Marks") == ["", "", ""]
  rows = tab.texts(css("dialog tbody td"))

  tab.reload()
  wait(100ms)
  expect tab.is_visible("250 mL a day each") and tab.is_visible("Day 1, 07:00")
  tab.type("Experiment", "Detours")
  wait(100ms)
  tab.click("Notebook")
  expect cells(tab, "Season") == ["2", "2", "2", "1", "1", "1"]
  expect tab.texts(css("dialog tbody td"))[rows.size..] == rows
  tab.click("Copy season 1's planter 2 to planter 3")
  for control in ["Start a new season", "12×"] { tab.click(control) }
  wait(45s)
  expect becomes_true(40s, () => tab.is_visible("The season is over"))
  expect cells(tab, "Healthy days") == ["22.9", "23.3", "23.6", "13.4", "23.6", "27.1"]
}

test "seasons that were cut short are kept, and one that's under way is dropped" {
  set_time_limit(4m)
  tab = open_without_picture()
  for ration in [200, 300] { cut_short(tab, ration) }
  lay_sand(tab)
  tab.click("12×")
  wait(4s)
  tab.reload()
  expect card_titles(tab)[0] == "Your own mix" and tab.is_disabled("Undo")
  expect tab.browser_messages().is_empty() and first_rows(tab, "Season") == ["3", "2", "1"]
  expect first_rows(tab, "Ration")[1..] == ["300 mL a day", "200 mL a day"]
}

test "two tabs that finish a season at the same moment both keep it, under different numbers" {
  set_time_limit(8m)
  tabs = [open_without_picture(), open_without_picture()]
  for k, tab in tabs {
    start_dry_season(tab)
    tab.type("Daily ration", "{200 + k * 100}")
  }

  for tab in tabs { tab.click("12×") }
  expect becomes_true(30s, () => tabs.all(tab => tab.is_visible("The season is over")))
  expect tabs.map(tab => first_rows(tab, "Season")).sorted() == [["1", "2"], ["2", "1"]]
  for tab in tabs { tab.click("Start a new season") }
  third = open_without_picture()
  expect first_rows(third, "Season") == ["3", "2", "1"]
  expect first_rows(third, "Ration")[1..].sorted() == ["200 mL a day", "300 mL a day"]

  for key in third.stored_keys(:local) { third.store(:local, key, "nonsense") }
  third.reload()
  expect card_titles(third) == first_titles and third.is_visible("450 mL a day each")
  expect first_rows(third, "Season") == ["1"]
}

test "a season that couldn't be saved stays in the notebook, and is saved once there's room" {
  set_time_limit(4m)
  (tab, other) = (open_without_picture(), open_without_picture())
  for one in [tab, other] { one.click("Pause") }
  tab.set_storage_full(true)
  cut_short(tab, 450)
  expect says_unsaved(tab) and first_rows(tab, "Season") == ["2", "1"]

  tab.set_storage_full(false)
  cut_short(other, 450)
  wait(5s)
  expect not says_unsaved(tab)
  for one in [tab, other] { expect first_rows(one, "Season") == ["3", "2", "1"] }
}

test "the notebook is emptied only once she agrees, of just the seasons that she was asked about" {
  set_time_limit(8m)
  (tab, other) = (open_without_picture(), open_without_picture())
  other.click("Pause")
  tab.click("Notebook")
  expect tab.is_disabled("Empty the notebook")
  tab.click("Close")
  cut_short(tab, 200)
  start_dry_season(tab)
  tab.type("Daily ration", "300")
  tab.click("12×")
  expect becomes_true(30s, () => tab.is_visible("The season is over"))
  for control in ["Close", "Pause", "Notebook", "Empty the notebook", "Keep them"] {
    tab.click(control)
  }

  expect first_rows(tab, "Season") == ["2", "1"]
  tab.click("Empty the notebook")
  cut_short(other, 400)
  tab.click("Empty it")
  expect first_rows(tab, "Ration") == ["300 mL a day", "400 mL a day"]

  // The finished season wasn't an earlier one, so it's still saved.
  tab.reload()
  for one in [tab, other] {
    expect first_rows(one, "Ration")[1..] == ["400 mL a day", "300 mL a day"]
    expect first_rows(one, "Season") == ["3", "2", "1"]
  }

  other.click("Notebook")
  other.press_in("Empty the notebook", "enter")
  other.press_in("Empty it", "enter")
  expect first_rows(tab, "Season") == ["1"] and first_rows(other, "Season") == ["1"]
  other.press("escape")
  expect not other.is_visible("The season so far")
}
