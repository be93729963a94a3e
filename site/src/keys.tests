import test_tabs { BrowserTab, css, open_tab }
import ./player { cell, cells, nearly_solve_first_act, press_each, remark }

with test_tabs

test "the first act can be solved with the keyboard alone" {
  tab = open_tab("/")
  nearly_solve_first_act(tab)
  tab.press("2")
  expect cells(tab) == ["1p", "2p", "3", "2", "1p", "2"]
  expect remark(tab).starts_with("Bravo!")
  press_each(tab, "1 p backspace")
  expect cells(tab) == ["1p", "2p", "3", "2", "1p", "2"]
}

test "the arrows skip rests, and stop at the edges" {
  tab = open_tab("/")
  press_each(tab, "left up right")
  expect tab.is_focused(cell(4))
  press_each(tab, "right right")
  expect tab.is_focused(cell(6))
  press_each(tab, "down right down")
  expect tab.is_focused(cell(5))
}

test "a number that's too high for the act is ignored, as is a pass of nothing" {
  tab = open_tab("/")
  press_each(tab, "4 p f")
  expect cells(tab) == ["", "", "", "", "", ""] and tab.is_disabled("Undo")
}

test "keys erase, undo and redo" {
  tab = open_tab("/")
  press_each(tab, "3 p p delete ctrl+z")
  expect cells(tab)[0] == "3"
  press_each(tab, "ctrl+z")
  expect cells(tab)[0] == "3p"
  press_each(tab, "ctrl+shift+z")
  expect cells(tab)[0] == "3"
}

fn hold(tab: BrowserTab, key: Str, repeats: Int) {
  tab.key_down(key)
  for _ in 0..repeats { tab.key_repeat(key) }
  tab.key_up(key)
}

test "holding H down gives one nudge, and not the whole answer" {
  tab = open_tab("/")
  hold(tab, "h", 15)
  expect cells(tab) == ["", "", "", "", "", ""] and tab.is_visible("Show me")
}

// The page, and how far back Undo goes, after a throw is written and then the key is held.
fn after_holding(key: Str, repeats: Int) -> List<Text> {
  tab = open_tab("/", browser: "{key} {repeats}")
  press_each(tab, "3")
  hold(tab, key, repeats)
  held = tab.screen()
  press_each(tab, "ctrl+z")
  undone = tab.screen()
  tab.close()
  [held, undone]
}

test "any key that doesn't walk over the chart or its history acts once, however long it's held" {
  set_time_limit(120s)
  for key in "a b c d e g h i j k l m n o p q r s t u v w x y z 1 2 3 4 5 backspace delete".words() {
    expect after_holding(key, 1) == after_holding(key, 0)
  }
}

test "the keys that walk go on while they're held" {
  tab = open_tab("/")
  hold(tab, "right", 1)
  expect tab.is_focused(cell(6))
  press_each(tab, "left left 2 right 1 left")
  hold(tab, "f", 1)
  expect tab.is_focused(cell(6))
  tab.key_down("control")
  hold(tab, "z", 1)
  expect cells(tab) == ["", "", "", "", "", ""]
  tab.key_down("shift")
  hold(tab, "z", 1)
  expect cells(tab) == ["2", "", "", "1", "", ""]
}

// Whether all of the cell shows, between the jugglers' names and the chart's right edge.
fn is_in_view(tab: BrowserTab, hand: Int) -> Bool {
  box = tab.bounding_box(css("#cell-{hand}"))
  name = tab.bounding_box(css(".name-ida"))
  chart = tab.bounding_box(css("#chart"))
  name.x + name.width <= box.x and box.x + box.width <= chart.x + chart.width
}

test "in a narrow window, the arrows can bring the end of the finale into view" {
  tab = open_tab("/?act=circus-1")
  tab.resize(600, 800)
  for _ in 0..13 { tab.press("right") }
  expect is_in_view(tab, 24)
}

fn focused_hand(tab: BrowserTab) -> Int {
  tab.attribute(css(".cell:has(:focus)"), "data-hand")?.to_int() else panic("a cell has no number")
}

test "at any width, the arrows show every cell, and each circle that they move to shows whole" {
  set_time_limit(120s)
  for (act, width) in [("street-1", 320), ("fair-1", 320), ("hall-1", 390), ("circus-1", 600)] {
    tab = open_tab("/?act={act}")
    tab.resize(width, 800)
    tab.focus(cell(0))
    hands = tab.count(css(".cell"))
    var unseen = List.filled_by(hands, hand => hand)
    for (key, times) in [("right", hands / 2), ("down", 1), ("left", hands / 2)] {
      for _ in 0..times {
        before = focused_hand(tab)
        tab.press(key)
        after = focused_hand(tab)
        if before != after { expect is_in_view(tab, after) }
        unseen.retain(hand => not is_in_view(tab, hand))
      }
    }

    expect unseen == []
    tab.close()
  }
}

test "following a throw into the finale shows where it lands" {
  tab = open_tab("/?act=circus-1")
  tab.resize(390, 800)
  tab.press_in(cell(14), "5")
  expect not is_in_view(tab, 24)
  tab.press("f")
  expect is_in_view(tab, 24) and tab.is_focused(cell(14))
}

test "after H, Space doesn't take the selection away from the hint" {
  tab = open_tab("/")
  tab.focus(cell(0))
  press_each(tab, "h space 1 p")
  expect cells(tab) == ["", "", "", "", "1p", ""]
}

table Key | press: Str {
  one     | "1"
  two     | "2"
  pass    | "p"
  erase   | "backspace"
  follow  | "f"
  hint    | "h"
  pencil  | "n"
  object  | "o"
  undo    | "ctrl+z"
  left    | "left"
  right   | "right"
  up      | "up"
  down    | "down"
}

type Keystrokes = List<Key> where it.size <= 12

test "whatever is typed, the focus stays on the circle that a number would go in" (
  keys: Keystrokes,
) {
  tab = open_tab("/")
  tab.focus(cell(0))
  for key in keys {
    tab.press(key.press)
    expect tab.is_focused(css(".cell [tabindex='0']"))
  }
}
