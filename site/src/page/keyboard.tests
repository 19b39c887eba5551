import test_tabs { BrowserTab, css, role, wait }
import ../rules/design { Method }
import ../rules/experiments { Experiment }
import ../tests/helpers/tabs { open_without_picture, tool_shown }

with test_tabs

test "keys pick up a tool, stop the clock and open the help" {
  tab = open_without_picture()
  tab.press("7")
  expect tool_shown(tab) == ["Gravel"]
  expect tab.is_visible("Drag to lay gravel, which hardly pulls at all.")

  tab.press("p")
  wait(3s)
  expect tab.is_visible("Day 1, 07:00")
  tab.press("p")
  wait(3s)
  expect tab.is_visible("Day 1, 10:00") and not tab.is_visible("How it works")

  tab.press("?")
  expect tab.is_visible("How it works")
}

fn speed_shown(tab: BrowserTab) -> Text? {
  tab.attribute(css("[aria-label=Speed] [aria-pressed=true]"), "aria-label")
}

test "P goes on at the speed that was running" {
  tab = open_without_picture()
  tab.click("12×")
  for _ in 0..2 { tab.press("p") }
  expect speed_shown(tab) == "12×"

  for button in ["4×", "Pause"] { tab.click(button) }
  tab.press("p")
  expect speed_shown(tab) == "4×"
}

type ClockControl = button(Speed) | pause_key | hurry_key | replant

test "however the clock is run and stopped, P goes on at the last speed that ran" {
  set_time_limit(4m)
  tab = open_without_picture()
  kinds = Speed.all.map(speed => ClockControl.button(speed)) + [:pause_key, :hurry_key, :replant]

  // After each speed, any two controls are used and then P.
  pairs = kinds.flat_map(first => kinds.map(second => (first, second)))
  controls = [Speed.normal, :fast, :fastest].flat_map(speed => {
    pairs.flat_map(((first, second)) => [ClockControl.button(speed), first, second, :pause_key])
  })

  var speeds: List<Speed> = [:normal]
  for control in controls {
    match control {
      :button(speed) => {
        tab.click(speed.label)
        speeds.push(speed)
      }
      :pause_key => {
        tab.press("p")
        last_run = speeds.last_where(speed => speed != :paused) else panic("it starts at 1×")
        speeds.push(if speeds.last() == :paused { last_run } else { :paused })
      }
      :hurry_key => {
        tab.press("f")
        speeds.push(:fastest)
      }
      :replant => tab.click("Replant")
    }

    expect speed_shown(tab) == speeds.last()?.label
  }
}

test "P and 7 work straight after a choice from a menu" {
  set_time_limit(2m)
  (menu, choice, value) =
    each(("Experiment", "Detours", "detours"), ("Watering for planter 2", "Can", "can"))
  tab = open_without_picture()
  tab.type(menu, choice)
  for key in ["p", "7"] { tab.press(key) }
  wait(100ms)
  expect speed_shown(tab) == "Pause" and tool_shown(tab) == ["Gravel"]
  expect tab.value(menu) == value
}

const menus: List<Text> = [
  "Experiment",
  "Watering for planter 1",
  "Watering for planter 2",
  "Watering for planter 3",
]

test "every shortcut works in every menu that the mouse has opened, and leaves its choice alone" {
  set_time_limit(4m)
  menu = menus[each(0..menus.size)]
  tab = open_without_picture()
  expect tab.count(css("select")) == menus.size

  // The browser draws the open list, where a test's pointer can't reach, so Enter closes it.
  tab.click(menu)
  for key in ["down", "enter"] { tab.press(key) }
  wait(100ms)
  chosen = tab.value(menu)
  for tool in Tool.all.reversed() {
    tab.press("{Int(tool) + 1}")
    expect tool_shown(tab) == [tool.label]
  }

  for (key, speed) in [("f", "12×"), ("p", "Pause")] {
    tab.press(key)
    expect speed_shown(tab) == speed
  }

  for key in ["l", "v"] { tab.press(key) }
  expect tab.is_checked("Layer") and tab.is_visible("just right")
  for (key, title) in [("n", "The season so far"), ("?", "How it works")] {
    tab.press(key)
    expect tab.is_visible(title)
    tab.click("Close")
  }

  expect tab.value(menu) == chosen and tab.is_focused(menu)
}

test "shortcuts work after a choice that the page asked about" {
  set_time_limit(2m)
  tab = open_without_picture()
  tab.type("Watering for planter 1", "Drip")
  wait(100ms)
  tab.type("Experiment", "Detours")
  tab.click(each("Keep mine", "Replace them"))
  tab.press("7")
  expect tool_shown(tab) == ["Gravel"]
}

test "the arrow keys go through a menu without losing their place" {
  set_time_limit(2m)
  tab = open_without_picture()
  tab.focus("Experiment")
  for experiment in Experiment.all[1..] {
    tab.press("down")
    wait(100ms)
    expect tab.value("Experiment") == experiment.name and tab.is_focused("Experiment")
  }

  tab.press("tab")
  expect tab.is_focused("Replant")
}

test "typing an option's name in a menu sets off no shortcut" {
  set_time_limit(4m)
  tab = open_without_picture()
  names = [Experiment.all.map(one => Text(one.title)), Method.all.map(one => Text(one.label))]
  for k, options in names {
    tab.focus(menus[k])
    for name in options {
      for letter in name.lower_ascii().chars {
        tab.press(if letter == ' ' { "space" } else { "{letter}" })
        expect speed_shown(tab) == "1×" and tab.count(css("dialog[open], .legend")) == 0
        expect not tab.is_checked("Layer")
      }

      expect tab.is_focused(menus[k])
      wait(1100ms)
    }
  }
}

test "shortcuts come back when the typing in a menu stops, or the mouse takes over" {
  set_time_limit(2m)
  tab = open_without_picture()
  for key in ["d", "7"] { tab.press_in("Experiment", key) }
  expect tool_shown(tab) == ["Can"] and tab.value("Experiment") == "detours"
  if each(false, true) {
    tab.click("Experiment")
    tab.press("enter")
  } else {
    wait(1100ms)
  }

  tab.press("7")
  expect tool_shown(tab) == ["Gravel"] and tab.is_focused("Experiment")
}

test "Ctrl or Cmd with Z undoes and redoes, in a menu or on a button that has run out" {
  set_time_limit(2m)
  modifier = each("ctrl", "meta")
  (tab, menu) = (open_without_picture(), "Watering for planter 1")
  tab.click(menu)
  for key in ["down", "enter"] { tab.press(key) }
  for (keys, method) in [("z", "can"), ("shift+z", "drip")] {
    tab.press("{modifier}+{keys}")
    wait(100ms)
    expect tab.value(menu) == method
  }

  tab.click("Undo")
  wait(100ms)
  expect tab.is_disabled("Undo")
  tab.press("{modifier}+shift+z")
  wait(100ms)
  expect tab.value(menu) == "drip"
}
