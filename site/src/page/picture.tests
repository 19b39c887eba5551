import test_tabs { css, wait }
import ../pictures { open_without_picture }

with test_tabs

test "gravel can be laid with only a keyboard" {
  tab = open_without_picture()
  tab.focus("Help")
  for key in ["7", "tab", "down", "space"] { tab.press(key) }
  wait(100ms)
  expect tab.texts(css("[id^=planter] h2")) == ["Your own mix", "Layer cake", "Mulched loam"]
}
