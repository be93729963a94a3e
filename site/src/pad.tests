// Taking notes on the first act, whose chart is drawn in player.tests.
import test_tabs { BrowserTab, css, open_tab }
import ./player { cell, cells, press_each, put, remark, strikes }

with test_tabs

fn with_pencil() -> BrowserTab {
  tab = open_tab("/")
  tab.click("Pencil")
  tab
}

test "Pencil is off at first, and makes the pad strike a throw out, or bring it back" {
  tab = open_tab("/")
  expect not tab.is_checked("Pencil")
  tab.click("Pencil")
  put(tab, 1, "Strike out pass 1")
  tab.click("Strike out throw 3")
  expect remark(tab) == "Pencil: strike a throw out of Otto on beat 1."
  expect strikes(tab, 1) == ["3", "1p"] and cells(tab) == ["", "", "", "", "", ""]
  expect tab.name_of(cell(1)) == "Otto on beat 1 throws the club: blank, 3 and 1p struck out"
  expect tab.texts(css(".pad .struck[aria-pressed='true']")) == ["3", "1p"]
  tab.click("Strike out pass 1")
  expect strikes(tab, 1) == ["3"] and tab.texts(css(".pad .struck")) == ["3"]
  tab.click(cell(0))
  expect tab.count(css(".pad .struck")) == 0
}

test "a struck throw can still be written, which hides the strikes until it's erased" {
  tab = with_pencil()
  put(tab, 1, "Strike out throw 1")
  tab.click("Pencil")
  tab.click("Throw 1, struck out")
  expect cells(tab)[1] == "1" and tab.count(css(".strikes, .struck")) == 0
  tab.click("Erase")
  expect cells(tab)[1] == "" and strikes(tab, 1) == ["1"]
  expect tab.is_disabled("Erase")
}

test "the pencil leaves a written throw alone" {
  tab = open_tab("/")
  press_each(tab, "2 n 1 p backspace")
  expect cells(tab)[0] == "2" and tab.is_disabled("Strike out throw 1") and tab.is_disabled("Erase")
  expect remark(tab) == "Pencil: Ida on beat 1 has its throw. Turn Pencil off to change it."
  press_each(tab, "n backspace")
  expect cells(tab)[0] == "" and strikes(tab, 0) == []
}

test "the number keys strike, and P makes the number just typed a pass" {
  tab = with_pencil()
  press_each(tab, "p 4 3 p")
  expect strikes(tab, 0) == ["3p"]
  press_each(tab, "3 2 2 p")
  expect strikes(tab, 0) == ["2", "3", "2p", "3p"]
  press_each(tab, "3 p")
  expect strikes(tab, 0) == ["2", "3", "2p"]

  // After an Undo or a move, there's no number for P to go with.
  press_each(tab, "1 ctrl+z p down 1 up p")
  expect strikes(tab, 0) == ["2", "3", "2p"] and strikes(tab, 1) == ["1"]
}

test "with Pencil on, Erase clears the selected hand's strikes in one step" {
  tab = with_pencil()
  press_each(tab, "1 down 1 2")
  tab.click("Erase")
  expect strikes(tab, 1) == [] and strikes(tab, 0) == ["1"]
  tab.click("Undo")
  expect strikes(tab, 1) == ["1", "2"]
}

test "notes are saved with their act, and mark it begun" {
  tab = with_pencil()
  tab.press("1")
  tab.visit("/?act=street-2")
  expect strikes(tab, 0) == [] and not tab.is_checked("Pencil")
  tab.click("Programme")
  tab.click("Street Corner act 1, begun")
  expect strikes(tab, 0) == ["1"]
  tab.click("Start over")
  tab.click("Programme")
  expect tab.is_visible("Street Corner act 1, new")
}

test "a chart and a star that were saved before there were notes survive" {
  tab = open_tab("/")
  chart = `[{"height":1,"is_pass":true},null,null,null,null,null,null,null,null,null,null,null]`
  saved = `{"charts":{"street-1":` + chart + `},"solved":["fair-2"],"last_played":"street-1"}`
  tab.store(:local, "progress", saved)
  tab.reload()
  press_each(tab, "n down 1")
  tab.reload()
  expect cells(tab) == ["1p", "", "", "", "", ""] and strikes(tab, 1) == ["1"]
  tab.click("Programme")
  expect tab.is_visible("Village Fair act 2, solved")
}

test "saved notes that don't fit their act are ignored, and its throws are kept" {
  tab = open_tab("/")
  press_each(tab, "2 n down 1 3")
  saved = tab.stored(:local, "progress") else ""
  tab.store(:local, "progress", saved.replace(`"height":3`, `"height":5`))
  tab.reload()
  expect cells(tab)[0] == "2" and strikes(tab, 1) == []
}

test "two tabs share their notes, and neither undoes the other's" {
  one = with_pencil()
  other = with_pencil()
  one.press("1")
  other.press("2")
  expect strikes(one, 0) == ["1", "2"] and one.is_disabled("Undo")
  other.click("Undo")
  expect strikes(one, 0) == ["1"]
}
