import test_tabs { BrowserTab, open_tab }
import ./player { cell, cells, remark }

with test_tabs

fn press_each(tab: BrowserTab, keys: Str) {
  for key in keys.words() { tab.press(key) }
}

test "the first act can be solved with the keyboard alone" {
  tab = open_tab("/")
  press_each(tab, "1 p f 3 left 2 p f 2 down 1 p f 2")
  expect cells(tab) == ["1p", "2p", "3", "2", "1p", "2"]
  expect remark(tab).starts_with("Bravo!")
  press_each(tab, "1 p backspace")
  expect cells(tab) == ["1p", "2p", "3", "2", "1p", "2"]
}

test "the arrows skip rests, and stop at the edges" {
  tab = open_tab("/")
  press_each(tab, "left up right")
  expect tab.is_focused(cell(4))
  press_each(tab, "right right")
  expect tab.is_focused(cell(6))
  press_each(tab, "down right down")
  expect tab.is_focused(cell(5))
}

test "a number that's too high for the act is ignored, as is a pass of nothing" {
  tab = open_tab("/")
  press_each(tab, "4 p f")
  expect cells(tab) == ["", "", "", "", "", ""] and tab.is_disabled("Undo")
}

test "keys erase, undo and redo" {
  tab = open_tab("/")
  press_each(tab, "3 p p delete ctrl+z")
  expect cells(tab)[0] == "3"
  press_each(tab, "ctrl+z")
  expect cells(tab)[0] == "3p"
  press_each(tab, "ctrl+shift+z")
  expect cells(tab)[0] == "3"
}

fn hold(tab: BrowserTab, key: Str, repeats: Int) {
  tab.key_down(key)
  for _ in 0..repeats { tab.key_repeat(key) }
  tab.key_up(key)
}

test "holding H down gives one nudge, and not the whole answer" {
  tab = open_tab("/")
  hold(tab, "h", 15)
  expect cells(tab) == ["", "", "", "", "", ""] and tab.is_visible("Show me")
}
