import test_tabs { BrowserTab, css, open_tab }
import ./player {
  cell, cells, is_in_window, is_pencilled, listed_routes, press_each, put, route_count, routes_of,
  solve_first_act, strikes,
}

with test_tabs

const clubs_routes: List<Text> = [
  "1 1p 1 1", "1 1p 1 2", "1 1p 2", "1 2p 1", "1 2p 2", "2p 1 1", "2p 1 2", "2p 2",
]

test "each prop lists its routes, and picking one draws it and writes nothing" {
  tab = open_tab("/")
  expect tab.count(css(".routes")) == 0
  expect routes_of(tab, "teapot") == ["1p 1", "1p 1p", "1p 2"]
  expect routes_of(tab, "ring").size == 20 and route_count(tab) == "20 routes fit the ring."
  expect routes_of(tab, "club") == clubs_routes and tab.count(css(".routes")) == 1
  tab.click("2p 2")
  first = tab.attribute(css(".route:not(.route + .route)"), "d") else ""
  second = tab.attribute(css(".route + .route"), "d") else ""
  expect first.starts_with("M 8.3 68.0 ") and first.ends_with(" 41.7 32.0")
  expect second.starts_with("M 41.7 32.0 ") and second.ends_with(" 75.0 32.0")
  expect tab.texts(css("#routes [aria-pressed='true']")) == ["2p 2"]
  expect tab.is_disabled("Undo") and cells(tab) == ["", "", "", "", "", ""]
  tab.click("Routes for the club")
  expect tab.count(css(".routes, .route")) == 0
}

test "the list follows notes, which are undone, saved and cleared as throws are" {
  tab = open_tab("/")
  tab.click("Pencil")
  put(tab, 6, "Pencil in the teapot")
  expect routes_of(tab, "teapot").size == 3 and routes_of(tab, "ring").size == 8
  expect routes_of(tab, "club") == ["1 1p 2", "2p 2"]
  put(tab, 1, "Strike out throw 1")
  expect listed_routes(tab) == ["2p 2"] and route_count(tab) == "1 route fits the club."
  expect tab.count(css("li.open")) == 3 and cells(tab) == ["", "", "", "", "", ""]
  tab.click("Undo")
  expect listed_routes(tab) == ["1 1p 2", "2p 2"]
  tab.click("Redo")
  expect listed_routes(tab) == ["2p 2"]
  tab.reload()
  expect is_pencilled(tab, 6, :teapot) and strikes(tab, 1) == ["1"]
  tab.click("Programme")
  expect tab.is_visible("Street Corner act 1, begun")
  tab.click("Close")
  tab.click("Start over")
  expect tab.count(css(".pencilled, .strikes")) == 0
  tab.click("Undo")
  expect is_pencilled(tab, 6, :teapot) and strikes(tab, 1) == ["1"]
}

test "a strike is ignored while a throw hides it" {
  tab = open_tab("/")
  press_each(tab, "n down 1")
  expect routes_of(tab, "club") == ["2p 1 1", "2p 1 2", "2p 2"]
  press_each(tab, "n 1")
  expect strikes(tab, 1) == [] and listed_routes(tab) == clubs_routes[..5]
  tab.click("Erase")
  expect strikes(tab, 1) == ["1"] and listed_routes(tab) == ["2p 1 1", "2p 1 2", "2p 2"]
}

test "a route can't land where another throw does, even if its own throw is written" {
  tab = open_tab("/")
  put(tab, 3, "Pass 1")
  expect routes_of(tab, "club") == ["1 1p 1 1", "1 1p 1 2", "1 1p 2"]
  put(tab, 1, "Pass 2")
  expect tab.texts(css(".hand.collides")) == ["2p", "1p"]
  expect listed_routes(tab) == [] and route_count(tab) == "No route fits the club."
  expect routes_of(tab, "teapot").size == 3
}

test "a long list counts every route, and shows the first 30" {
  tab = open_tab("/?act=circus-3")
  listed = routes_of(tab, "club")
  expect route_count(tab) == "2,974 routes fit the club. Only the first 30 are shown."
  expect listed.size == 30
  expect listed[0] == "1p 1 2p 1p 1 1 1 1 1" and listed[29] == "1p 1 2p 1p 1 1 2 3p"
}

test "a picked route goes when it's picked again, stops fitting, or its list or act goes" {
  tab = open_tab("/?act=street-2")
  tab.click("Programme")
  tab.click("Street Corner act 1, new")
  _ = routes_of(tab, "club")
  tab.click("2p 2")
  tab.click("1 1p 2")
  expect tab.count(css(".route")) == 3
  tab.click("1 1p 2")
  expect tab.count(css(".route")) == 0
  tab.click("2p 2")
  put(tab, 1, "Pass 2")
  expect tab.count(css(".route")) == 2
  tab.click("Throw 1")
  expect tab.count(css(".route")) == 0
  tab.click("1 1p 2")
  _ = routes_of(tab, "teapot")
  _ = routes_of(tab, "club")
  expect tab.count(css(".route")) == 0
  tab.click("1 1p 2")
  tab.back()
  tab.forward()
  expect tab.count(css(".routes, .route")) == 0
}

test "a win rubs out the picked route, and the notes that it hides rule out no route" {
  tab = open_tab("/")
  _ = routes_of(tab, "teapot")
  tab.click("1p 2")
  tab.click("Pencil")
  put(tab, 9, "Pencil in the club")
  tab.click("Pencil")
  solve_first_act(tab)
  expect tab.count(css(".route")) == 0 and routes_of(tab, "club") == ["2p 2"]
}

test "the keyboard opens a list, and picks from it" {
  tab = open_tab("/")
  tab.press_in("Routes for the teapot", "enter")
  press_each(tab, "tab tab space")
  expect tab.texts(css("#routes [aria-pressed='true']")) == ["1p 1p"]
}

test "an open list shows whole, beside or above the chart, with or without the pencil" {
  set_time_limit(120s)
  tab = open_tab("/?act=circus-3")
  for (width, height) in [(390, 800), (601, 640), (768, 800), (1024, 768), (1280, 640)] {
    tab.resize(width, height)
    for prop in ["boot", "club"] {
      tab.press_in("Routes for the {prop}", "enter")
      for _ in 0..2 {
        expect is_in_window(tab, css("#routes"), width, height)
        expect is_in_window(tab, css("#chart"), width, height)
        expect not tab.bounding_box(css("#routes")).overlaps(tab.bounding_box(css(".desk")))
        tab.press("n")
      }
    }
  }
}

test "on a phone, the chart scrolls to a picked route" {
  tab = open_tab("/?act=circus-3")
  tab.resize(390, 800)
  expect routes_of(tab, "boot") == ["5p"]
  tab.click("5p")
  expect is_in_window(tab, cell(12), 390, 800) and is_in_window(tab, css("#cell-23"), 390, 800)
}

test "on a phone, the chart doesn't cover a Routes or Swap button that Tab comes to" {
  tab = open_tab("/?act=circus-3")
  tab.resize(390, 800)
  tab.focus("Routes for the club")
  for prop in ["ball", "ring", "teapot", "fish", "boot"] {
    var buttons: List<Text> = ["Routes for the {prop}"]
    if prop is "teapot" | "fish" | "boot" { buttons.insert(0, "Swap the {prop}") }
    for button in buttons {
      tab.press("tab")
      expect tab.is_focused(button) and is_in_window(tab, button, 390, 800)
      expect not tab.bounding_box(button).overlaps(tab.bounding_box(css(".desk")))
    }
  }
}

test "on a phone, a list that grows stays above the chart" {
  tab = open_tab("/?act=circus-3")
  tab.resize(390, 800)
  tab.press("2")
  expect routes_of(tab, "club") == []
  press_each(tab, "backspace n")
  expect listed_routes(tab).size == 30 and is_in_window(tab, css("#routes"), 390, 800)
  expect not tab.bounding_box(css("#routes")).overlaps(tab.bounding_box(css(".desk")))
}
