import test_tabs { BrowserTab, css, wait }
import ../pictures { open_without_picture }

with test_tabs

test "keys pick up a tool, stop the clock and open the help" {
  tab = open_without_picture()
  tab.press("7")
  expect tab.texts(css(".tools [aria-pressed=true]")) == ["Gravel"]
  expect tab.is_visible("Drag to lay gravel, which hardly pulls at all.")

  tab.press("p")
  wait(3s)
  expect tab.is_visible("Day 1, 07:00")
  tab.press("p")
  wait(3s)
  expect tab.is_visible("Day 1, 10:00") and not tab.is_visible("How it works")

  tab.press("?")
  expect tab.is_visible("How it works")
}

fn speed_shown(tab: BrowserTab) -> Text? {
  tab.attribute(css("[aria-label=Speed] [aria-pressed=true]"), "aria-label")
}

test "P goes on at the speed that was running" {
  tab = open_without_picture()
  tab.click("12×")
  for _ in 0..2 { tab.press("p") }
  expect speed_shown(tab) == "12×"

  for button in ["4×", "Pause"] { tab.click(button) }
  tab.press("p")
  expect speed_shown(tab) == "4×"
}
