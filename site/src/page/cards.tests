import test_tabs { BrowserTab, css, wait }
import ../rules/clock
import ../tests/helpers/gardens { run_for, set_out }
import ../tests/helpers/tabs { card_titles, figures, open_without_picture, reuse_switches }

with test_tabs

test "the cards show where each planter's water went, and they add up to the barrel's" {
  set_time_limit(2m)
  tab = open_without_picture()
  wait(12s)
  expect tab.texts(css(".cards h2"))
    == ["Rain barrel", "Loam over gravel", "Layer cake", "Mulched loam"]
  expect tab.texts(css("#barrel dt")) == ["drunk", "stored", "evaporated", "drained"]

  // The first planter has had 168 mL for its root ball, and three days' ration from the can.
  expect tab.texts(css("#planter-1 .books p")) == ["= 1,518 of 8,000 mL"]
  [drunk, stored, evaporated, drained] = figures(tab, "#planter-1 dd") else panic("four figures")
  expect drunk + stored + evaporated + drained == 1518
  expect 50 < drunk < 80 and 90 < evaporated < 140 and drained == 0

  spent = figures(tab, "#barrel dd").sum()
  expect spent == figures(tab, "[id^=planter] dd").sum()
  expect figures(tab, "#barrel strong") == [24_000 - spent]
  expect tab.texts(css("#planter-2 .score")) == ["0.5 healthy days"]
  expect tab.texts(css("#planter-2 .condition")) == ["Thriving"]
}

test "each card shows its own planter's figures, under the right headings" {
  set_time_limit(2m)
  tab = open_without_picture()
  tab.click("Pause")
  tab.type("Experiment", "Clay, loam, gravel")
  wait(100ms)
  tab.click("12×")
  wait(4s)
  tab.click("Pause")
  wait(100ms)

  // That was two days, in which the gravel has drained and its plant has gone thirsty.
  var garden = set_out(:three_soils)
  run_for(edit garden, 2 * steps_per_day)
  expect tab.is_visible(clock.describe(garden.time))
  for id, planter in garden.planters {
    (card, bed) = ("#planter-{id + 1}", planter.bed)
    [drunk, stored, evaporated, drained] = figures(tab, "{card} dd") else panic("four figures")
    expect [drunk, evaporated, drained]
      == [bed.drunk, bed.evaporated, bed.drained].map(water => water / milliliter)
    expect (stored * milliliter - bed.stored()).abs() < 3 * milliliter

    days = F64(planter.plant.healthy_steps()) / steps_per_day
    expect tab.texts(css("{card} .score")) == ["{days.to_fixed(1)} healthy days"]
    expect tab.texts(css("{card} .condition")) == [planter.plant.condition().label]
  }
}

test "replanting refills the barrel, and keeps the ration and each way of watering" {
  set_time_limit(2m)
  tab = open_without_picture()
  tab.type("Daily ration", "200")
  tab.type("Watering for planter 2", "Can")
  tab.type("Watering for planter 1", "By hand")
  wait(1s)
  tab.click("Replant")
  wait(4s)
  expect tab.is_visible("200 mL a day each")
  expect tab.texts(css("[id^=planter] .books p"))
    == ["= 168 of 8,000 mL", "= 768 of 8,000 mL", "= 347 of 8,000 mL"]
}

test "a card says that its planter was watered ahead, and to the minute when watering resumes" {
  set_time_limit(2m)
  tab = open_without_picture()
  for button in ["Pause", "Replant", "1×"] { tab.click(button) }
  wait(1100ms)
  tab.click("Pause")

  // In 66 minutes the can has given what a drip would in 26 hours and 24 minutes.
  expect tab.count(css(".ahead")) == 0
  for (method, note) in [("Drip", "Day 2, 09:24"), ("Clay pot", "Day 2, 07:12")] {
    tab.type("Watering for planter 1", method)
    wait(100ms)
    expect tab.texts(css("#planter-1 .ahead")) == ["Watered ahead. Resumes {note}"]
    expect tab.count(css(".ahead")) == 1
  }

  tab.click("Replant")
  wait(100ms)
  expect tab.count(css(".ahead")) == 0
}

test "a card doesn't call a planter watered ahead by what its full pot turned down" {
  set_time_limit(4m)
  tab = open_without_picture()
  tab.click("Pause")
  tab.type("Experiment", "Clay, loam, gravel")
  tab.type("Watering for planter 3", "Clay pot")
  tab.type("Daily ration", "800")
  tab.click("Replant")

  // These waits are of 51 hours and then 12.
  for (time, hour, total) in [(12_750ms, 10, "947"), (3s, 22, "1,347")] {
    tab.click("4×")
    wait(time)
    tab.click("Pause")
    tab.type("Watering for planter 3", "Drip")
    wait(100ms)
    expect tab.is_visible("Day 3, {hour}:00") and tab.count(css(".ahead")) == 0
    expect tab.texts(css("#planter-3 .books p")) == ["= {total} of 8,000 mL"]
  }
}

test "from its card, a planter takes either other planter's arrangement" {
  tab = open_without_picture()
  expect tab.texts(css("#planter-2 .copies button")) == ["1", "3"]
  tab.click("Copy planter 3 to planter 1")
  expect card_titles(tab) == ["Mulched loam", "Layer cake", "Mulched loam"]
  tab.press_in("Copy planter 2 to planter 3", "enter")
  expect card_titles(tab) == ["Mulched loam", "Layer cake", "Layer cake"]
  expect [1, 2, 3].map(k => tab.value("Watering for planter {k}")) == ["pot", "drip", "drip"]
}

test "with Reuse on, a card and the barrel's show the bowl's water going back in the morning" {
  set_time_limit(4m)
  tab = open_without_picture()
  tab.click("Pause")
  tab.type("Experiment", "Clay, loam, gravel")
  for control in ["Reuse for planter 3", "Replant"] { tab.click(control) }
  expect reuse_switches(tab) == [false, false, true]

  // These waits are of 71 hours and then two.
  for (speed, time, hour, drained, total, left) in [
    ("4×", 17_750ms, "06", 381, 699, 20_303),
    ("1×", 2s, "08", 15, 339, 20_589),
  ] {
    tab.click(speed)
    wait(time)
    tab.click("Pause")
    expect tab.is_visible("Day 4, {hour}:00")
    expect figures(tab, "#planter-3 .to-drained dd") == [drained]
    expect tab.texts(css("#planter-3 .books p")) == ["= {total} of 8,000 mL"]
    expect figures(tab, "#barrel strong") == [left]
  }
}

test "Reuse works by keyboard, outlasts a reload, and is turned off by another experiment" {
  set_time_limit(2m)
  tab = open_without_picture()
  tab.focus("Copy planter 3 to planter 2")
  for key in ["tab", "space"] { tab.press(key) }
  expect reuse_switches(tab) == [false, true, false] and tab.is_focused("Reuse for planter 2")
  tab.press("ctrl+z")
  expect reuse_switches(tab) == [false, false, false]

  // Both of these clicks come in one frame.
  tab.double_click("Reuse for planter 1")
  expect reuse_switches(tab) == [false, false, false]

  for planter in 1..=3 { tab.click("Reuse for planter {planter}") }
  wait(100ms)
  tab.reload()
  expect reuse_switches(tab) == [true, true, true]
  tab.type("Experiment", "Detours")
  tab.click("Replace them")
  expect reuse_switches(tab) == [false, false, false]
}

test "a bar's length is its part of the supply, and a diary's is its part of the season" {
  set_time_limit(2m)
  tab = open_without_picture()
  tab.click("12×")
  wait(4s)

  // That's two days of the 32 that a diary has room for.
  expect width(tab, "#planter-2 .diary .is-thriving").is_near(6.3, 0.15)
  stored = figures(tab, "#planter-2 .to-stored dd")[0]
  expect stored > 400 and width(tab, "#planter-2 i.to-stored").is_near(F64(stored) / 80, 0.06)
}

// In percent.
fn width(tab: BrowserTab, selector: Str) -> F64 {
  style = tab.attribute(css(selector), "style") else panic("it has no style")
  style.replace("width:", "").replace("%", "").replace(";", "").trim().to_float()
    else panic("{style}")
}
