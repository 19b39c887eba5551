import test_tabs { BrowserTab, css, role, wait }
import ../tests/helpers/tabs { card_titles, cells, open_without_picture }

with test_tabs

// It's used where the first planter's loam meets its gravel, so that either of those changes it.
fn open_and_use(tool: Tool) -> BrowserTab {
  tab = open_without_picture()
  tab.click(role(:button, tool.label))
  for key in ["shift+down", "space"] { tab.press_in(css("canvas"), key) }
  wait(100ms)
  tab
}

test "choosing an experiment doesn't wipe out painted soil unasked" {
  tab = open_and_use(:clay)
  tab.type("Experiment", "Detours")
  expect card_titles(tab)[0] == "Your own mix"
}

test "a reload doesn't wipe out the notebook" {
  set_time_limit(2m)
  tab = open_without_picture()
  tab.click("12×")
  wait(2100ms)
  tab.click("Replant")
  tab.reload()
  wait(100ms)
  tab.click("Notebook")
  expect cells(tab, "Season") == ["2", "2", "2", "1", "1", "1"]
    and tab.browser_messages().is_empty()
}

test "the page asks before it discards the planters, if and only if they've been rearranged" {
  set_time_limit(4m)
  tool = Tool.all[each(0..Tool.all.size)]

  // Only the can and Look leave the arrangement as it was.
  (tab, should_ask) = (open_and_use(tool), tool is not :can | :look)
  tab.click("Replant")
  wait(100ms)
  tab.type("Experiment", "Detours")
  expect tab.is_visible("Replace your planters?") == should_ask
  if should_ask { tab.click("Keep mine") }
  wait(100ms)
  expect tab.is_visible("Layer cake") == should_ask
  expect tab.value("Experiment") == if should_ask { "three_gardeners" } else { "detours" }

  // A reload loses nothing, and the planters are still known to be hers.
  before = card_titles(tab)
  tab.reload()
  expect card_titles(tab) == before and tab.browser_messages().is_empty()
  tab.type("Experiment", "Can, drip or pot")
  expect tab.is_visible("Replace your planters?") == should_ask
}

test "an experiment replaces the gardener's planters once she agrees" {
  tab = open_and_use(:clay)
  tab.type("Experiment", "Detours")
  tab.click("Replace them")
  expect card_titles(tab) == ["The roof", "The bowl", "The wick"]
  expect tab.value("Experiment") == "detours"
  tab.reload()
  expect tab.browser_messages().is_empty()
}
