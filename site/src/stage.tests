import test_tabs { BrowserTab, css, open_tab, wait }
import ./player { cells, press_each, put, solve_first_act }

with test_tabs

fn mood(tab: BrowserTab) -> Text? { tab.attribute(css(".stage"), "data-mood") }

fn is_at(tab: BrowserTab, prop: Str, place: Str) -> Bool {
  (tab.attribute(css(".stage [data-prop={prop}]"), "transform") else "").starts_with(
    "translate({place})"
  )
}

test "before the act, the jugglers hold their props and a spectator holds the teapot" {
  tab = open_tab("/")
  expect is_at(tab, "ring", "-166.0 185.0") and is_at(tab, "club", "58.0 185.0")
  expect is_at(tab, "teapot", "0.0 266.0")
}

test "solving the chart starts the act, which ends with each prop where the chart says" {
  tab = open_tab("/")
  solve_first_act(tab)
  expect tab.is_visible("Stop") and mood(tab) == "ready"
  wait(7s)
  expect tab.is_visible("Watch the act") and mood(tab) == "beaming"
  expect tab.count(css(".cheering")) == 1

  // Ida stands at -112 and Otto at 112, and a raised hand is 58 to the side.
  expect is_at(tab, "club", "-170.0 137.0") and is_at(tab, "teapot", "-54.0 137.0")
  expect is_at(tab, "ring", "54.0 137.0")
}

test "an act that was solved before waits to be asked" {
  tab = open_tab("/")
  solve_first_act(tab)
  tab.reload()
  expect tab.is_visible("Watch the act")
  tab.click("Watch the act")
  wait(1s)
  expect mood(tab) == "ready"
  tab.click("Stop")
  expect mood(tab) == "beaming"
}

test "nothing plays by itself for someone who has asked for less motion" {
  tab = open_tab("/")
  tab.set_reduced_motion(true)
  solve_first_act(tab)
  expect tab.is_visible("Watch the act")
}

test "a rehearsal shows a collision, and then resets the stage" {
  tab = open_tab("/")
  put(tab, 0, "Throw 2")
  put(tab, 1, "Pass 2")
  tab.click("Rehearse")
  wait(1500ms)
  expect tab.count(css(".crash")) == 0 and mood(tab) == "ready"
  wait(600ms)
  expect tab.count(css(".crash")) > 0 and mood(tab) == "dismayed"
  wait(3s)
  expect tab.is_visible("Rehearse") and is_at(tab, "teapot", "0.0 266.0")
}

test "changing the chart, or the act, stops the show" {
  tab = open_tab("/")
  tab.click("Rehearse")
  put(tab, 0, "Throw 2")
  expect tab.is_visible("Rehearse")
  solve_first_act(tab)
  wait(1s)
  tab.click("Next act")
  wait(100ms)
  expect tab.is_visible("Rehearse") and is_at(tab, "hat", "0.0 266.0")
}

test "props ride their arcs on the chart while they're in the air" {
  tab = open_tab("/")
  solve_first_act(tab)
  expect tab.count(css(".rider")) == 0

  // Just after beat 4, all three are up, and just after beat 5 only the teapot is.
  wait(2900ms)
  expect tab.count(css(".rider")) == 3 and tab.count(css(".playhead")) == 1
  wait(620ms)
  expect tab.count(css(".rider")) == 1
  tab.click("Stop")
  expect tab.count(css(".rider, .playhead")) == 0
}

test "a clean act that isn't the one in the clues gets no ovation" {
  tab = open_tab("/")
  press_each(tab, "2 f 2 down 1 p f 2 down left 3 left 1")
  expect cells(tab) == ["2", "1", "3", "2", "1p", "2"]
  tab.click("Rehearse")
  wait(5s)
  expect mood(tab) == "beaming" and tab.count(css(".cheering, .confetti")) == 0
}

test "on a tablet held sideways, the chart doesn't cover the Rehearse button" {
  tab = open_tab("/?act=circus-1")
  tab.resize(1024, 650)
  expect not tab.bounding_box(css(".desk")).overlaps(tab.bounding_box("Rehearse"))
}

// The sizes are those on each side of the style sheets' thresholds.
test "at any size of window, the page opens with all of the stage showing" {
  set_time_limit(120s)
  tab = open_tab("/?act=circus-1")
  for width in [320, 600, 601, 760, 761, 860, 861, 1050, 1051] {
    for height in [639, 640, 740, 741, 960] {
      tab.resize(width, height)
      stage = tab.bounding_box(css(".stage"))
      expect stage.height >= 160.0 and stage.y + stage.height <= F64(height)
      expect not tab.bounding_box(css(".desk")).overlaps(stage)
    }
  }
}

test "the pencil's row of props covers none of the stage, and leaves the pad in the window" {
  set_time_limit(120s)
  tab = open_tab("/?act=circus-1")
  tab.press("n")
  for (width, height) in [(320, 640), (390, 800), (601, 640), (860, 741), (861, 640), (1280, 800)] {
    tab.resize(width, height)
    desk = tab.bounding_box(css(".desk"))
    expect not desk.overlaps(tab.bounding_box(css(".stage")))
    expect desk.y + desk.height <= F64(height) + 1.0
    expect not tab.overflows_horizontally(css(".pad"))
      and not tab.overflows_horizontally(css(".prop-row"))
  }
}
