import test_tabs { BrowserTab, css, role, wait }
import ../controls { Tool }
import ../pictures { in_planter, open_without_picture, point_at }

with test_tabs

test "gravel can be laid with only a keyboard" {
  tab = open_without_picture()
  tab.focus("Help")
  for key in ["7", "tab", "down", "space"] { tab.press(key) }
  wait(100ms)
  expect tab.texts(css("[id^=planter] h2")) == ["Your own mix", "Layer cake", "Mulched loam"]
}

// The clock is stopped at the start of a season, so only the tool changes anything.
fn open_with(tool: Tool) -> BrowserTab {
  tab = open_without_picture()
  for button in ["Pause", "Replant", tool.label] { tab.click(role(:button, button)) }
  wait(100ms)
  tab
}

fn readings(tab: BrowserTab) -> List<Text> {
  wait(100ms)
  tab.texts(css("#hint, .cards h2, .cards dd")) + [tab.value("Watering for planter 1")]
}

test "each tool does the same by keys as by the pointer" {
  set_time_limit(8m)
  for tool in Tool.all {
    by_pointer = open_with(tool)
    point_at(by_pointer, in_planter(0, 17.25, 8.5))
    by_pointer.pointer_down()
    wait(200ms)
    point_at(by_pointer, in_planter(0, 17.25, 9.5))
    by_pointer.pointer_up()
    expected = readings(by_pointer)
    by_pointer.close()

    by_keys = open_with(tool)
    by_keys.focus("Help")
    for key in ["tab", "left"] { by_keys.press(key) }
    by_keys.key_down("space")
    wait(200ms)
    by_keys.press("down")
    by_keys.key_up("space")
    expect readings(by_keys) == expected
    by_keys.close()
  }
}

test "the keys reach the far corner of the planters that are in view, and go no further" {
  tab = open_without_picture()
  for (view_name, soil) in [("All", "Clay"), ("Look closely at planter 2", "Gravel")] {
    tab.click(view_name)
    tab.focus(css("canvas"))
    for _ in 0..30 {
      for key in ["shift+right", "shift+down"] { tab.press(key) }
    }

    expect readings(tab)[0] == "{soil}: bone dry"
  }
}

test "a can that's held by a key stops pouring when the picture loses the focus" {
  tab = open_with(:can)
  tab.focus(css("canvas"))
  tab.key_down("space")
  wait(200ms)
  tab.press("tab")
  wait(1s)
  expect tab.texts(css("#planter-1 .books p")) == ["= 228 of 8,000 mL"]
}

test "a mouse that's bumped while Space is held doesn't draw a line" {
  set_time_limit(2m)
  tab = open_with(:clay)
  tab.focus(css("canvas"))
  tab.key_down("space")
  point_at(tab, in_planter(2, 30, 25))
  wait(100ms)
  expect tab.texts(css("[id^=planter] h2")) == ["Your own mix", "Layer cake", "Mulched loam"]
}
