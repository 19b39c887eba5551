import test_tabs { css }
import ../tests/helpers/tabs { open_without_picture, tool_shown }

with test_tabs

test "the help explains layers, copies, Undo, the marks and saving, and lists their keys" {
  tab = open_without_picture()
  tab.click("Help")
  for words in ["Layer on", "Escape", "Copy from", "Copy to", "Changed", "Unfinished", "Saving"] {
    expect tab.has_text(css("dialog p"), words)
  }

  for command in ["Layer on or off", "Undo", "Redo"] { expect tab.has_text(css(".keys"), command) }
}

test "the help explains Reuse" {
  tab = open_without_picture()
  tab.click("Help")
  expect tab.has_text(css("dialog p"), "With “Reuse” on, a planter's bowl is emptied")
}

test "the help explains Look, whose key comes after the other tools'" {
  tab = open_without_picture()
  for k, tool in ["Can", "Drip", "Pot", "Clay", "Loam", "Sand", "Gravel", "Dig", "Look"] {
    tab.press("{k + 1}")
    expect tool_shown(tab) == [tool]
  }

  tab.click("Help")
  expect tab.has_text(css("dialog p"), "“Look” changes nothing")
}
