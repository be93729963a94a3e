import test_tabs { css, open_tab }
import ./player {
  cell, cells, is_in_window, is_pencilled, listed_routes, press_each, put, remark, route_count,
  strikes,
}

with test_tabs

test "a hint points at a cell first, and fills it in when asked again" {
  tab = open_tab("/")
  tab.click("Hint")
  expect tab.count(css(".hinted[data-hand='5']")) == 1 and remark(tab).contains("the teapot")
  expect cells(tab) == ["", "", "", "", "", ""]
  tab.click("Show me")
  expect cells(tab) == ["", "", "", "", "1p", ""] and tab.count(css(".hinted")) == 0
}

test "a hint that points at the catch selects the throw that it fills in" {
  tab = open_tab("/")
  put(tab, 1, "Pass 2")
  tab.click("Hint")
  expect tab.count(css(".hinted[data-hand='3']")) == 1
  tab.click("Show me")
  expect remark(tab) == "Ida on beat 1 passes the ring to Otto on beat 2."
}

test "a wrong throw is pointed out, and can be erased" {
  tab = open_tab("/")
  put(tab, 0, "Throw 2")
  put(tab, 1, "Pass 2")
  tab.click("Hint")
  expect remark(tab) == "Ida’s 2 on beat 1 isn’t part of this act."
  tab.click(cell(1))
  tab.click("Erase it")
  expect cells(tab) == ["", "2p", "", "", "", ""]
}

test "a hint goes when the chart or the act changes" {
  tab = open_tab("/")
  tab.click("Hint")
  tab.click("Throw 1")
  expect tab.is_visible("Hint")
  tab.click("Hint")
  tab.click("Programme")
  tab.click("Street Corner act 2, new")
  expect tab.is_visible("Hint") and tab.count(css(".hinted")) == 0
}

test "hints alone solve the largest kind of act" {
  tab = open_tab("/?act=circus-1")
  for _ in 0..cells(tab).size * 2 { tab.press("h") }
  expect remark(tab).starts_with("Bravo!") and tab.count(css("li.kept")) == 13
  tab.press("h")
  expect remark(tab).starts_with("Bravo!")
}

test "a wrong note is pointed out, and a second press removes just that one" {
  tab = open_tab("/")
  tab.click("Pencil")
  put(tab, 6, "Pencil in the ring")
  tab.click("Routes for the teapot")
  expect route_count(tab) == "No route fits the teapot."
  expect tab.count(css(".collides, .crowded, .trouble-remark")) == 0
  tab.click("Hint")
  expect remark(tab) == "The ring never visits Ida on beat 4."
  expect tab.count(css(".hinted[data-hand='6']")) == 1 and is_pencilled(tab, 6, :ring)
  tab.click("Erase it")
  expect tab.count(css(".pencilled")) == 0
  tab.click("Routes for the teapot")
  put(tab, 5, "Strike out pass 1")
  tab.click("Strike out throw 3")
  tab.click("Hint")
  expect remark(tab) == "Otto’s 1p on beat 3 shouldn’t be struck out."
  tab.click("Erase it")
  expect strikes(tab, 5) == ["3"]
  expect tab.count(css(".routes")) == 0
  tab.click("Hint")
  expect route_count(tab) == "3 routes fit the teapot."
  tab.click("Show me")
  expect cells(tab) == ["", "", "", "", "1p", ""] and tab.is_checked("Pencil")
}

test "a hint erases a throw with Pencil on, and a note in the finale with Pencil off" {
  tab = open_tab("/")
  press_each(tab, "n 3 n 2 n right right right o h h")
  expect cells(tab)[0] == "" and strikes(tab, 0) == ["3"] and is_pencilled(tab, 8, :ring)
  press_each(tab, "n h")
  expect tab.count(css(".hinted[data-hand='8']")) == 1
  tab.press("h")
  expect tab.count(css(".pencilled")) == 0 and strikes(tab, 0) == ["3"]
}

test "a hint goes when a note changes" {
  tab = open_tab("/")
  press_each(tab, "n 1 p h")
  expect tab.is_visible("Erase it")
  tab.click("Strike out pass 1")
  expect tab.is_visible("Hint") and tab.count(css(".hinted")) == 0
}

test "a hint opens the list of the prop with the fewest routes" {
  tab = open_tab("/?act=hall-5")
  put(tab, 0, "Throw 4")
  put(tab, 8, "Pass 1")
  put(tab, 11, "Throw 4")
  tab.click("Routes for the club")
  expect route_count(tab).starts_with("72 routes")
  tab.click("Hint")
  expect route_count(tab) == "2 routes fit the boot." and listed_routes(tab) == ["4 3", "4 4"]
  expect remark(tab).starts_with("Try each route for the boot.")
  tab.click("Show me")
  expect tab.name_of(cell(4)) == "Ida on beat 3 throws the boot: 4"
}

test "on a phone, the list that a hint opens shows above the chart, with its cell" {
  tab = open_tab("/?act=circus-3")
  tab.resize(390, 800)
  tab.click("Hint")
  expect route_count(tab) == "1 route fits the boot." and listed_routes(tab) == ["5p"]
  (list, hinted) = (tab.bounding_box(css("#routes")), tab.bounding_box(css(".hinted")))
  expect list.y >= 0.0 and list.y + list.height <= tab.bounding_box(css(".desk")).y
  expect hinted.x >= 48.0 and hinted.x + hinted.width <= 384.0
}

test "Enter on Hint leaves the focus there, and H takes it to the hinted circle" {
  tab = open_tab("/")
  tab.focus("Hint")
  press_each(tab, "enter enter")
  expect tab.texts(cell(5)) == ["1p"] and tab.is_focused("Hint")
  tab.press("h")
  expect tab.is_focused(cell(4)) and tab.texts(cell(4)) == [""]
}

test "by keyboard, a hint brings its list into view even if that moves the button" {
  for key in ["h", "enter"] {
    tab = open_tab("/?act=circus-3", browser: key)
    tab.resize(1366, 625)
    tab.press_in("Hint", key)
    expect is_in_window(tab, css("#routes"), 1366, 625)
    tab.close()
  }
}
