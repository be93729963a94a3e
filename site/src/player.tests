// Steps that the page tests share. Most of them play the first act, whose chart is this:
//
//   beat   1         2     3          4    | 5      6
//   Ida    ring 1p   rest  2          2    | club   teapot
//   Otto   club 2p   3     teapot 1p  rest | ring   rest
import test_tabs { BrowserTab, css, open_blank_tab }
import ./chart { Chart }
import ./props { Prop }

// The window is a phone's by default. A touch screen has to be there before the page loads.
pub fn open_with_touch(address: Str, width: Int = 390, height: Int = 800) -> BrowserTab {
  tab = open_blank_tab()
  tab.add_touch_screen()
  tab.resize(width, height)
  tab.visit(address)
  tab
}

// Hands are numbered down each column in turn, so Ida's are even and Otto's are odd.
pub fn cell(hand: Int) -> Text { css("#hand-{hand}") }

pub fn put(tab: BrowserTab, hand: Int, button: Str) {
  tab.click(cell(hand))
  tab.click(button)
}

// The cells that take a throw, in order of time.
pub fn cells(tab: BrowserTab) -> List<Text> { tab.texts(css(".hand")) }

pub fn remark(tab: BrowserTab) -> Text { tab.texts(css(".remark")).join("") }

pub fn solve_first_act(tab: BrowserTab) {
  put(tab, 0, "Pass 1")
  put(tab, 1, "Pass 2")
  put(tab, 3, "Throw 3")
  put(tab, 4, "Throw 2")
  put(tab, 5, "Pass 1")
  put(tab, 6, "Throw 2")
}

// This uses only the keyboard. It stops in Ida on beat 4, the last blank, where a 2 wins.
pub fn nearly_solve_first_act(tab: BrowserTab) {
  press_each(tab, "1 p f 3 left 2 p f 2 down 1 p f")
}

pub fn type_chart(tab: BrowserTab, throws: Chart) {
  for hand, written in throws {
    throw = written else continue
    tab.click(cell(hand))
    tab.press("{throw.height}")
    if throw.is_pass { tab.press("p") }
  }
}

pub fn strikes(tab: BrowserTab, hand: Int) -> List<Text> {
  tab.texts(css("#cell-{hand} .strikes s"))
}

pub fn press_each(tab: BrowserTab, keys: Str) {
  for key in keys.words() { tab.press(key) }
}

// Whether this prop is drawn as a note in this hand.
pub fn is_pencilled(tab: BrowserTab, hand: Int, prop: Prop) -> Bool {
  tab.count(css("#cell-{hand} .pencilled .outline .prop-shape[fill='{prop.color}']")) == 1
}

pub fn route_count(tab: BrowserTab) -> Text { tab.texts(css("#routes p")).join("") }

pub fn listed_routes(tab: BrowserTab) -> List<Text> { tab.texts(css("#routes button")) }

// A prop's drawing is known by its color.
pub fn drawings(tab: BrowserTab, place: Str, prop: Prop) -> Int {
  tab.count(css("{place} .prop-shape[fill='{prop.color}']"))
}

// Opens the prop's list if it isn't open.
pub fn routes_of(tab: BrowserTab, prop: Str) -> List<Text> {
  button = "Routes for the {prop}"
  if tab.attribute(button, "aria-expanded") != "true" { tab.click(button) }
  listed_routes(tab)
}

pub fn is_in_window(tab: BrowserTab, target: Str, width: Int, height: Int) -> Bool {
  box = tab.bounding_box(target)
  box.x >= 0.0
    and box.y >= 0.0
    and box.x + box.width <= F64(width) + 1.0
    and box.y + box.height <= F64(height) + 1.0
}
