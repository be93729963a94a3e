import test_tabs { BoundingBox, css, open_tab }
import ./player { put }

with test_tabs

test "the beats are numbered, and say what does the catching" {
  tab = open_tab("/?act=hall-1")
  expect tab.texts(css(".beats b")).join(" ") == "1 2 3 4 5 6 7 8 9 10 11"
  expect tab.texts(css(".beats small")).join(" ")
    == "right left right left right left right left right left head"
}

test "a toss ends in the hand that catches it" {
  tab = open_tab("/")
  expect (tab.attribute(css(".toss"), "d") else "").ends_with(" 41.7 68.0")
}

test "a juggler's own throws arch away from the other's row, and further for a greater number" {
  tab = open_tab("/")
  put(tab, 0, "Throw 3")
  put(tab, 1, "Throw 1")
  expect tab.attribute(css(".arc[data-from='0']"), "d")
    == "M 8.3 32.0 C 15.3 2.0 51.3 2.0 58.3 32.0"
  expect tab.attribute(css(".arc[data-from='1']"), "d")
    == "M 8.3 68.0 C 10.7 88.0 22.7 88.0 25.0 68.0"
}

fn middle(box: BoundingBox) -> F64 { box.x + box.width / 2.0 }

test "each cell is under its beat, and the finale begins after the last throw" {
  tab = open_tab("/")
  beats = tab.bounding_boxes(css(".beats span"))
  for hand, cell in tab.bounding_boxes(css(".cell")) {
    expect (middle(cell) - middle(beats[hand / 2])).abs() < 1.0
    expect cell.overlaps(tab.bounding_box(css(".finale"))) == (hand >= 8)
  }
}
