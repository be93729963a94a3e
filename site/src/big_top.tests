// The proofs stop at the views, so this reads back what they draw of one large act. Its routes were
// followed by hand.
import test_tabs { BrowserTab, css, open_tab, wait }
import ./player { cell, drawings, press_each, put, type_chart }
import ./props { Prop }
import ./samples { written }

with test_tabs

// Each prop's hands, from its entrance to the finale.
const routes: List<(Prop, List<Int>)> = [
  (:ring, [0, 2, 5, 6, 11, 15, 19, 24]),
  (:ball, [1, 10, 18, 20]),
  (:club, [3, 9, 13, 22]),
  (:cake, [8, 16, 21]),
  (:hat, [12, 23]),
  (:umbrella, [17, 25]),
]

const tossed_to = [8, 12, 17]

fn open_act() -> BrowserTab { open_tab("/?act=circus-712") }

fn solve(tab: BrowserTab) {
  type_chart(tab, written("1 1p . 2p 4 4 5p . 2p 1 . . .", "5p 3 1p . 2 2 5p 2 4 3p . . ."))
}

test "each prop is drawn in its own hands, on its own arcs, by its clues and on the stage" {
  set_time_limit(120s)
  tab = open_act()
  solve(tab)
  for order, (prop, hands) in routes {
    for hand in hands {
      expect drawings(tab, "#cell-{hand}", prop) == if tossed_to.has(hand) { 0 } else { 1 }
    }

    for from in hands[..hands.size - 1] {
      expect tab.attribute(css(".arc[data-from='{from}']"), "stroke") == "{prop.color}"
    }

    expect drawings(tab, ".tossed", prop) == if tossed_to.has(hands[0]) { 1 } else { 0 }
    expect drawings(tab, ".props article:nth-child({order + 1})", prop) == 1
    expect drawings(tab, ".stage [data-prop={prop.name}]", prop) == 1
  }

  // Just after beat 2, the jugglers' own three props are in the air.
  tab.set_frame_rate(20)
  wait(1700ms)
  expect routes.map(((prop, _)) => drawings(tab, ".rider", prop)) == [1, 1, 1, 0, 0, 0]
}

test "every clue is listed under its prop, and ticked by the right chart" {
  set_time_limit(120s)
  tab = open_act()
  expect tab.texts(css(".props article:first-child .sentence")) == [
    "The ring was thrown seven times.",
    "The ring was sent into the finale with a 3.",
    "The ring flew a 2 three times.",
    "The ring was thrown by Ida three times.",
    "The ring was caught by Otto on beat 10.",
  ]
  expect tab.count(css("li.open")) == 16
  solve(tab)
  expect tab.count(css("li.kept")) == 16
}

test "of several tosses, only the one that's hit is highlighted" {
  tab = open_act()
  put(tab, 10, "Throw 1")
  expect tab.count(css(".toss.collides")) == 1
    and tab.count(css(".toss.collides[data-to='12']")) == 1
}

test "on a phone, a full set of notes keeps to its column, and nothing covers a strike" {
  set_time_limit(120s)
  tab = open_act()
  tab.resize(390, 800)
  press_each(tab, "1 n")

  // Both hands of beat 2 get all ten strikes. Ida's has one prop thrown to it, and another
  // pencilled.
  for hand in [2, 3] {
    tab.click(cell(hand))
    press_each(tab, "1 p 2 p 3 p 4 p 5 p 1 2 3 4 5 o o")
  }

  props_shown = tab.bounding_boxes(css(".pencilled, .carried"))
  (left, right) = (tab.bounding_box(cell(0)), tab.bounding_box(css("#cell-4")))
  strikes = tab.bounding_boxes(css(".strikes s"))
  expect strikes.size == 20 and tab.count(css("#cell-2 .pencilled, #cell-2 .carried")) == 2
  for at, strike in strikes {
    expect strike.height >= 12.0
    expect left.x + left.width < strike.x and strike.x + strike.width < right.x
    expect (props_shown + strikes[..at]).all(other => not other.overlaps(strike))
  }
}
