import test_tabs { BrowserTab, css, role, wait }
import ../controls { Tool }
import ../tests/helpers/tabs {
  card_titles, cells, drag_between, in_planter, on_canvas, open_without_picture, point_at,
}

with test_tabs

test "gravel can be laid with only a keyboard" {
  tab = open_without_picture()
  tab.focus("Help")
  for key in ["7", "tab", "down", "space"] { tab.press(key) }
  expect card_titles(tab) == ["Your own mix", "Layer cake", "Mulched loam"]
}

// The clock is stopped at the start of a season, so only the tool changes anything.
fn open_with(tool: Tool, browser: Str = "tab") -> BrowserTab {
  tab = open_without_picture(browser: browser)
  for button in ["Pause", "Replant", tool.label] { tab.click(role(:button, button)) }
  wait(100ms)
  tab
}

fn readings(tab: BrowserTab) -> List<Text> {
  wait(100ms)
  tab.texts(css("#hint, .cards h2, .cards dd")) + [tab.value("Watering for planter 1")]
}

test "each tool does the same by keys as by the pointer" {
  set_time_limit(8m)
  for tool in Tool.all {
    by_pointer = open_with(tool, browser: "{tool.name} by pointer")
    point_at(by_pointer, in_planter(0, 17.25, 8.5))
    by_pointer.pointer_down()
    wait(200ms)
    point_at(by_pointer, in_planter(0, 17.25, 9.5))
    by_pointer.pointer_up()
    expected = readings(by_pointer)
    by_pointer.close()

    by_keys = open_with(tool, browser: "{tool.name} by keys")
    by_keys.focus("Help")
    for key in ["tab", "left"] { by_keys.press(key) }
    by_keys.key_down("space")
    wait(200ms)
    by_keys.press("down")
    by_keys.key_up("space")
    expect readings(by_keys) == expected
    by_keys.close()
  }
}

test "the keys reach the far corner of the planters that are in view, and go no further" {
  tab = open_without_picture()
  for (view_name, soil) in [("All", "Clay"), ("Look closely at planter 2", "Gravel")] {
    tab.click(view_name)
    tab.focus(css("canvas"))
    for _ in 0..30 {
      for key in ["shift+right", "shift+down"] { tab.press(key) }
    }

    expect readings(tab)[0] == "{soil}: bone dry"
  }
}

test "a can that's held by a key stops pouring when the picture loses the focus" {
  tab = open_with(:can)
  tab.focus(css("canvas"))
  tab.key_down("space")
  wait(200ms)
  tab.press("tab")
  wait(1s)
  expect tab.texts(css("#planter-1 .books p")) == ["= 228 of 8,000 mL"]
}

test "a mouse that's bumped while Space is held doesn't draw a line" {
  set_time_limit(2m)
  tab = open_with(:clay)
  tab.focus(css("canvas"))
  tab.key_down("space")
  point_at(tab, in_planter(2, 30, 25))
  expect card_titles(tab) == ["Your own mix", "Layer cake", "Mulched loam"]
}

fn open_to_lay_gravel() -> BrowserTab {
  tab = open_with(:gravel)
  tab.type("Experiment", "Gravel for drainage?")
  tab.click("Layer")
  tab
}

// What the probe reads at some depths in the first planter.
fn soils_at(tab: BrowserTab, depths: [F32]) -> List<Text> {
  depths.map(depth => {
    point_at(tab, in_planter(0, 2, 4 + depth))
    readings(tab)[0].cut(':').0
  })
}

test "a band reads its soil and its depths, and is laid when it's released" {
  set_time_limit(2m)
  (from, to) = each((F32(15.3), F32(38)), (F32(30), F32(15)))
  tab = open_to_lay_gravel()
  expect tab.is_visible("Drag up or down to lay a level layer of gravel.")
  drag_between(tab, 0, from, to)
  expect tab.texts(css("#hint, #band")) == ["Gravel, 15 to 30 cm", "Gravel, 15 to 30 cm"]
  expect card_titles(tab)[0] == "All loam"

  // The words are in the middle of the band.
  (words, picture) = (tab.bounding_box(css("#band")), tab.bounding_box(css("canvas")))
  (x, y) = on_canvas(tab, in_planter(0, 18, 26.5))
  expect (words.x + words.width / 2).is_near(picture.x + x, 1)
  expect (words.y + words.height / 2).is_near(picture.y + y, 1)

  tab.pointer_up()
  expect card_titles(tab) == ["Your own mix", "Some gravel", "Lots of gravel"]
  expect soils_at(tab, [14.5, 15.5, 29.5]) == ["Loam", "Gravel", "Gravel"]
}

test "Escape, or equal depths, lays nothing" {
  set_time_limit(2m)
  tab = open_to_lay_gravel()
  drag_between(tab, 0, 15.3, 14.8)
  tab.pointer_up()
  drag_between(tab, 0, 15.3, 38)
  tab.press("escape")
  point_at(tab, in_planter(0, 30, 25))
  tab.pointer_up()
  expect card_titles(tab)[0] == "All loam"
}

test "a layer can be laid with only a keyboard, from the ground line to the floor" {
  set_time_limit(2m)
  tab = open_with(:sand)
  tab.focus("Help")
  for key in ["l", "tab", "up"] { tab.press(key) }
  wait(100ms)
  expect tab.is_checked("Layer") and tab.texts(css("#band")) == ["4 cm"]
  tab.press("shift+up")
  tab.key_down("space")
  for _ in 0..6 { tab.press("shift+down") }
  expect readings(tab)[0] == "Sand, 0 to 30 cm"
  tab.key_up("space")
  expect soils_at(tab, [0.5, 29.5]) == ["Sand", "Sand"]
}

test "a finger lays a layer, unless its touch is interrupted" {
  set_time_limit(2m)
  (tab, is_interrupted) = (open_to_lay_gravel(), each(false, true))
  (from, to) = (on_canvas(tab, in_planter(0, 30, 9)), on_canvas(tab, in_planter(0, 30, 16)))
  tab.finger_down(css("canvas"), from.0, from.1)
  tab.finger_move(css("canvas"), to.0, to.1)
  expect readings(tab)[0] == "Gravel, 5 to 12 cm"
  if is_interrupted { tab.cancel_touch() } else { tab.finger_up() }
  expect card_titles(tab)[0] == if is_interrupted { "All loam" } else { "Your own mix" }
}

test "Dig still digs as it goes while Layer is on" {
  set_time_limit(2m)
  tab = open_to_lay_gravel()
  tab.click("Dig")
  drag_between(tab, 0, 2, 18)
  expect card_titles(tab)[0] == "Your own mix" and tab.count(css("#band")) == 0
}

test "Undo ends a layer's drag, even in a new experiment with nothing to undo" {
  set_time_limit(2m)
  tab = open_to_lay_gravel()
  drag_between(tab, 0, 15, 30)
  tab.press("ctrl+z")
  tab.pointer_up()
  expect card_titles(tab)[0] == "All loam"
}

test "Redo ends a stroke, even with nothing to redo, and what was painted is one edit" {
  set_time_limit(2m)
  tab = open_with(:sand)
  tab.type("Experiment", "Gravel for drainage?")
  drag_between(tab, 0, 10, 15)
  tab.press("ctrl+shift+z")
  point_at(tab, in_planter(1, 18, 15))
  tab.pointer_up()
  expect card_titles(tab) == ["Your own mix", "Some gravel", "Lots of gravel"]
  tab.click("Undo")
  expect card_titles(tab)[0] == "All loam" and tab.is_disabled("Undo")
}

test "Undo stops a can that's held, and what it poured stays and marks the row" {
  set_time_limit(2m)
  tab = open_with(:can)
  tab.type("Experiment", "Can, drip or pot")
  point_at(tab, in_planter(1, 18, -20))
  tab.pointer_down()
  wait(200ms)
  tab.press("ctrl+z")
  wait(2s)
  tab.pointer_up()
  expect tab.texts(css("#planter-2 .books p")) == ["= 228 of 8,000 mL"]
  tab.click("1×")
  wait(1s)
  tab.click("Notebook")
  expect cells(tab, "Marks") == ["Unfinished", "Changed Unfinished", "Unfinished"]
}
