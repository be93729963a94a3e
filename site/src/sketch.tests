import test_tabs { BrowserTab, css, open_tab }
import ./player { cell, cells, nearly_solve_first_act, open_with_touch, put, strikes }

with test_tabs

fn spot(hand: Int) -> Text { css("[data-hand='{hand}']") }

fn start_drag(tab: BrowserTab, from: Int, to: Int) {
  tab.point_at(spot(from), 21.0, 21.0)
  tab.pointer_down()
  tab.point_at(spot(to), 21.0, 21.0)
}

test "dragging to a later hand writes the throw that lands there" {
  tab = open_tab("/")
  start_drag(tab, 1, 4)
  expect tab.count(css(".sketch")) == 1 and tab.count(css(".aimed-at[data-hand='4']")) == 1
  expect cells(tab) == ["", "", "", "", "", ""]
  tab.pointer_up()
  start_drag(tab, 3, 9)
  tab.pointer_up()
  expect cells(tab) == ["", "2p", "3", "", "", ""]
  expect tab.count(css(".sketch, .thread")) == 0
}

test "with Pencil on, a drag strikes its throw out or brings it back, unless the circle is written" {
  tab = open_tab("/")
  tab.press("2")
  tab.click("Pencil")
  for (from, to) in [(1, 4), (1, 3), (1, 5), (1, 3), (0, 3)] {
    start_drag(tab, from, to)
    expect tab.count(css(".sketch")) == Int(from != 0)
    tab.pointer_up()
  }

  expect cells(tab) == ["2", "", "", "", "", ""]
  expect strikes(tab, 1) == ["2", "2p"] and strikes(tab, 0) == []
}

test "a drag that goes backward, too far, or nowhere writes nothing" {
  tab = open_tab("/")
  for (from, to) in [(4, 1), (0, 8), (0, 1), (0, 0)] {
    start_drag(tab, from, to)
    expect tab.count(css(".thread")) == 1
    tab.pointer_up()
  }

  expect cells(tab) == ["", "", "", "", "", ""]
}

test "a drag is abandoned by Escape, or by letting go off the chart" {
  tab = open_tab("/")
  start_drag(tab, 1, 4)
  tab.press("escape")
  tab.pointer_up()
  start_drag(tab, 1, 5)
  tab.point_at(spot(5), 21.0, 130.0)
  tab.pointer_up()
  expect cells(tab) == ["", "", "", "", "", ""]
}

test "a finger draws a throw, unless its touch is interrupted" {
  tab = open_with_touch("/", width: 1280)
  tab.finger_down(cell(0), 21.0, 21.0)
  tab.finger_move(cell(3), 21.0, 21.0)
  tab.cancel_touch()
  expect cells(tab)[0] == "" and tab.count(css(".sketch, .thread")) == 0
  tab.finger_down(cell(0), 21.0, 21.0)
  tab.finger_move(cell(3), 21.0, 21.0)
  tab.finger_up()
  expect cells(tab)[0] == "1p"
}

test "resting the pointer on a number shows where it would land" {
  tab = open_tab("/")
  tab.hover("Pass 1")
  expect tab.count(css(".aimed-at[data-hand='3']")) == 1 and cells(tab)[0] == ""
  tab.hover("Undo")
  expect tab.count(css(".aimed-at")) == 0
}

test "a drag that's under way when Back changes the act writes nothing there" {
  tab = open_tab("/?act=street-2")
  tab.click("Programme")
  tab.click("Street Corner act 1, new")
  start_drag(tab, 0, 4)
  tab.back()
  tab.pointer_up()
  expect cells(tab).all(written => written == "")
}

test "a number that the pointer rested on at the win isn't sketched on the next act" {
  tab = open_tab("/")
  tab.hover("Pass 3")
  nearly_solve_first_act(tab)
  tab.press("2")
  tab.click("Next act")
  expect tab.count(css(".sketch")) == 0
}

type Sketching = dragging | resting_on_a_number
type Interruption = going_back | winning

test "a sketch ends when its chart goes or is won, and leaves nothing behind" {
  set_time_limit(120s)
  for sketching in Sketching.all {
    for interruption in Interruption.all { expect_sketch_to_end(sketching, interruption) }
  }
}

fn expect_sketch_to_end(sketching: Sketching, interruption: Interruption) {
  tab = open_tab("/?act=street-2", browser: "{sketching.name}-{interruption.name}")
  tab.click("Programme")
  tab.click("Street Corner act 1, new")

  // This leaves just the last throw to write, and either sketch tries a wrong one there.
  nearly_solve_first_act(tab)
  match sketching {
    :dragging => start_drag(tab, 6, 9)
    :resting_on_a_number => tab.hover("Pass 1")
  }

  expect tab.count(css(".sketch")) == 1
  match interruption {
    :going_back => tab.back()
    :winning => tab.press("2")
  }

  expect tab.count(css(".sketch, .thread")) == 0
  before = cells(tab)
  tab.point_at(spot(9), 20.0, 20.0)
  if sketching == :dragging { tab.pointer_up() }
  expect cells(tab) == before

  // It doesn't come back when the chart is open to changes again.
  if interruption == :winning { tab.press("ctrl+z") } else { tab.forward() }
  expect tab.count(css(".sketch, .thread")) == 0
  tab.close()
}

// Touches this far to the right of a circle's center, which may be outside it, and slips further.
fn slip(tab: BrowserTab, hand: Int, right: F64, further: F64) {
  (board, circle) = (tab.bounding_box(css(".board")), tab.bounding_box(cell(hand)))
  (x, y) = (circle.x - board.x + 21.0 + right, circle.y - board.y + 21.0)
  tab.finger_down(css(".board"), x, y)
  tab.finger_move(css(".board"), x + further, y)
  tab.finger_up()
}

fn swipe(tab: BrowserTab, from: Int, to: Int) {
  tab.finger_down(cell(from), 21.0, 21.0)
  tab.finger_move(cell(to), 21.0, 21.0)
  tab.finger_up()
}

test "a tap that slips into the next beat picks its circle, and leaves its throw" {
  tab = open_with_touch("/?act=circus-3")
  put(tab, 0, "Pass 5")
  put(tab, 2, "Pass 4")
  slip(tab, 0, 20.0, 6.0)
  expect tab.attribute(cell(0), "aria-current") == "true" and cells(tab)[..3] == ["5p", "", "4p"]
  slip(tab, 2, 28.0, 1.0)
  expect cells(tab)[..3] == ["5p", "", "4p"]
  tab.click("Undo")
  expect cells(tab)[..3] == ["5p", "", ""]
}

test "with Pencil on, a tap that slips strikes nothing, and a drag of one beat does" {
  tab = open_with_touch("/?act=circus-3")
  tab.click("Pencil")
  slip(tab, 1, 20.0, 6.0)
  expect strikes(tab, 1) == [] and tab.is_disabled("Undo")
  swipe(tab, 1, 3)
  expect strikes(tab, 1) == ["1"]
}

test "on a phone, a drag of one beat writes a 1 or a 1p" {
  tab = open_with_touch("/?act=circus-3")
  swipe(tab, 0, 2)
  expect cells(tab)[0] == "1"
  swipe(tab, 0, 3)
  expect cells(tab)[0] == "1p"
}

test "a drag that's let go over the clues is abandoned, though the chart goes on under them" {
  tab = open_tab("/?act=circus-3")
  tab.resize(1060, 800)
  put(tab, 16, "Throw 1")
  (chart, circle) = (tab.bounding_box(css("#chart")), tab.bounding_box(cell(16)))
  tab.point_at(cell(16), 21.0, 21.0)
  tab.pointer_down()
  tab.point_at(cell(16), chart.x + chart.width + 25.0 - circle.x, 21.0)
  expect tab.count(css(".sketch")) == 0
  tab.pointer_up()
  expect tab.texts(cell(16)) == ["1"]
  start_drag(tab, 16, 20)
  tab.pointer_up()
  expect tab.texts(cell(16)) == ["2"]
}
