import test_tabs { BrowserTab, css, role, wait }
import ../pictures { card_titles, open_without_picture }

with test_tabs

const first_titles: List<Text> = ["Loam over gravel", "Layer cake", "Mulched loam"]

// Lays sand from 5 to 11 cm in the first planter.
fn lay_sand(tab: BrowserTab) {
  for key in ["6", "l"] { tab.press(key) }
  tab.focus(css("canvas"))
  tab.key_down("space")
  tab.press("shift+down")
  tab.key_up("space")
  wait(100ms)
}

fn says_unsaved(tab: BrowserTab) -> Bool { tab.count(role(:alert), showing: "Couldn't save") > 0 }

test "the page reopens on a fresh season, with its experiment, arrangements and ration" {
  set_time_limit(2m)
  tab = open_without_picture()
  tab.type("Experiment", "Detours")
  wait(100ms)
  tab.click("Copy planter 3 to planter 2")
  tab.type("Watering for planter 3", "Clay pot")
  tab.type("Daily ration", "250")
  lay_sand(tab)
  wait(3s)
  tab.reload()
  expect card_titles(tab) == ["Your own mix", "The wick", "The wick"]
  expect tab.value("Experiment") == "detours" and tab.value("Watering for planter 3") == "pot"
  expect tab.is_visible("250 mL a day each") and tab.is_visible("Day 1, 07:00")
  expect tab.is_disabled("Undo") and tab.browser_messages().is_empty()

  tab.press_in(css("canvas"), "down")
  wait(100ms)
  expect tab.texts(css("#hint"))[0].starts_with("Sand")
}

test "neither of two tabs changes the other's planters, and the last to change is what reopens" {
  set_time_limit(2m)
  (first, second) = (open_without_picture(), open_without_picture())
  second.type("Experiment", "Detours")
  wait(100ms)
  lay_sand(first)
  expect card_titles(first) == ["Your own mix", "Layer cake", "Mulched loam"]
  expect card_titles(second) == ["The roof", "The bowl", "The wick"]

  // None of these is a change.
  second.click("Replant")
  second.press_in(css("canvas"), "space")
  wait(100ms)
  third = open_without_picture()
  expect card_titles(third) == card_titles(first)

  second.type("Daily ration", "300")
  third.reload()
  expect card_titles(third) == card_titles(second) and third.is_visible("300 mL a day each")
  expect first.is_visible("450 mL a day each")
}

test "with storage full a layer is laid, and the page says so and asks until it has been saved" {
  set_time_limit(2m)
  (tab, is_mended) = (open_without_picture(), each(false, true))
  tab.set_storage_full(true)
  expect not says_unsaved(tab)
  lay_sand(tab)
  expect card_titles(tab)[0] == "Your own mix" and says_unsaved(tab)

  tab.set_storage_full(not is_mended)
  wait(6s)
  expect says_unsaved(tab) == not is_mended
  tab.reload()
  expect tab.browser_messages().has("Leave site?") == not is_mended
  expect card_titles(tab)[0] == if is_mended { "Your own mix" } else { "Loam over gravel" }
}

test "a change that couldn't be saved doesn't later replace another tab's newer one" {
  set_time_limit(2m)
  (first, second) = (open_without_picture(), open_without_picture())
  first.set_storage_full(true)
  lay_sand(first)
  first.set_storage_full(false)
  second.type("Experiment", "Detours")
  wait(6s)
  expect card_titles(open_without_picture()) == ["The roof", "The bowl", "The wick"]
}

test "a save that can't be read opens as a first visit does" {
  set_time_limit(4m)
  tab = open_without_picture()
  tab.type("Experiment", "Detours")
  tab.type("Daily ration", "250")
  wait(100ms)
  saved = tab.stored(:local, setup_key) else panic("nothing was saved")
  damages = [
    (saved, "nonsense"),
    ("250", "5"),
    ("detours", "another"),
    ("aaal", "aal"),
    ("aaal", "aaa?"),
    (`"dripper_x":7`, `"dripper_x":99`),
  ]

  for (sound, damaged) in damages {
    expect saved.contains(sound)
    tab.store(:local, setup_key, saved.replace(sound, damaged))
    tab.reload()
    expect card_titles(tab) == first_titles and tab.is_visible("450 mL a day each")
    expect tab.value("Experiment") == "three_gardeners" and not says_unsaved(tab)
  }
}
