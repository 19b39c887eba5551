import test_tabs { BrowserTab, css, role, wait }
import ../pictures { open_without_picture }

with test_tabs

fn open_and_use(tool: Tool) -> BrowserTab {
  tab = open_without_picture()
  tab.click(role(:button, tool.label))
  tab.press_in(css("canvas"), "space")
  wait(100ms)
  tab
}

test "choosing an experiment doesn't wipe out painted soil unasked" {
  tab = open_and_use(:clay)
  tab.type("Experiment", "Detours")
  wait(100ms)
  expect tab.texts(css("#planter-1 h2")) == ["Your own mix"]
}

test "a reload doesn't wipe out the notebook unasked" {
  set_time_limit(2m)
  tab = open_without_picture()
  tab.click("12×")
  wait(2100ms)
  tab.click("Replant")
  tab.reload()
  expect tab.browser_messages() == ["Leave site?"]
}
