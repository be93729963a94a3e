// Taking notes on the first act, whose chart is drawn in player.tests.
import test_tabs { BrowserTab, css, open_tab, role, wait }
import ./props
import ./player {
  cell, cells, is_pencilled, open_with_touch, press_each, put, remark, solve_first_act, strikes,
}

with test_tabs

fn with_pencil() -> BrowserTab {
  tab = open_tab("/")
  tab.click("Pencil")
  tab
}

test "Pencil is off at first, and makes the pad strike a throw out, or bring it back" {
  tab = open_tab("/")
  expect not tab.is_checked("Pencil")
  tab.click("Pencil")
  put(tab, 1, "Strike out pass 1")
  tab.click("Strike out throw 3")
  expect remark(tab) == "Notes for Otto on beat 1. Strike out a throw."
  expect strikes(tab, 1) == ["3", "1p"] and cells(tab) == ["", "", "", "", "", ""]
  expect tab.name_of(cell(1)) == "Otto on beat 1 throws the club: blank, 3 and 1p struck out"
  expect tab.texts(css(".pad .struck[aria-pressed='true']")) == ["3", "1p"]
  tab.click("Strike out pass 1")
  expect strikes(tab, 1) == ["3"] and tab.texts(css(".pad .struck")) == ["3"]
  tab.click(cell(0))
  expect tab.count(css(".pad .struck")) == 0
}

test "a struck throw can still be written, which hides the strikes until it's erased" {
  tab = with_pencil()
  put(tab, 1, "Strike out throw 1")
  tab.click("Pencil")
  tab.click("Throw 1, struck out")
  expect cells(tab)[1] == "1" and tab.count(css(".strikes, .struck")) == 0
  tab.click("Erase")
  expect cells(tab)[1] == "" and strikes(tab, 1) == ["1"]
  expect tab.is_disabled("Erase")
}

test "the pencil leaves a written throw alone" {
  tab = open_tab("/")
  press_each(tab, "2 n 1 p backspace")
  expect cells(tab)[0] == "2" and tab.is_disabled("Strike out throw 1") and tab.is_disabled("Erase")
  expect remark(tab) == "Notes for Ida on beat 1. Turn Pencil off to change this throw."
  press_each(tab, "n backspace")
  expect cells(tab)[0] == "" and strikes(tab, 0) == []
}

test "the number keys strike, and P makes the number just typed a pass" {
  tab = with_pencil()
  press_each(tab, "p 4 3 p")
  expect strikes(tab, 0) == ["3p"]
  press_each(tab, "3 2 2 p")
  expect strikes(tab, 0) == ["2", "3", "2p", "3p"]
  press_each(tab, "3 p")
  expect strikes(tab, 0) == ["2", "3", "2p"]

  // After an Undo or a move, there's no number for P to go with.
  press_each(tab, "1 ctrl+z p down 1 up p")
  expect strikes(tab, 0) == ["2", "3", "2p"] and strikes(tab, 1) == ["1"]
}

test "with Pencil on, Erase clears the selected hand's strikes in one step" {
  tab = with_pencil()
  press_each(tab, "1 down 1 2")
  tab.click("Erase")
  expect strikes(tab, 1) == [] and strikes(tab, 0) == ["1"]
  tab.click("Undo")
  expect strikes(tab, 1) == ["1", "2"]
}

test "with Pencil on, Erase leaves a throw, and clears the strikes that it hides" {
  tab = with_pencil()
  put(tab, 3, "Strike out throw 1")
  tab.click("Pencil in the ring")
  expect strikes(tab, 3) == ["1"]
  tab.click("Pencil")
  tab.click("Throw 3")
  tab.click("Pencil")
  expect is_pencilled(tab, 3, :ring)
  tab.click("Erase")
  expect tab.count(css(".pencilled")) == 0 and tab.texts(cell(3)) == ["3"]
  tab.click("Pencil")
  tab.click("Erase")
  expect tab.texts(cell(3)) == [""] and strikes(tab, 3) == []
}

test "a prop is pencilled into a circle, replaced by a second, and removed by repeating it" {
  tab = with_pencil()
  expect tab.is_disabled("Pencil in the club")
  put(tab, 6, "Pencil in the club")
  expect is_pencilled(tab, 6, :club) and tab.count(css(".pencilled")) == 1
  tab.click("Pencil in the teapot")
  expect is_pencilled(tab, 6, :teapot) and tab.count(css(".pencilled")) == 1
  expect tab.name_of(cell(6)) == "Ida on beat 4 throws something: blank, the teapot pencilled in"
  expect tab.name_of(css(".prop-row [aria-pressed='true']")) == "Pencil in the teapot"
  tab.click("Pencil in the teapot")
  expect tab.count(css(".pencilled")) == 0
  press_each(tab, "o 1 backspace")
  expect tab.count(css(".pencilled, .strikes")) == 0
}

test "with Pencil on, the keys reach the finale, and O goes through the props" {
  tab = open_tab("/")
  press_each(tab, "right o right n right right o")
  expect tab.is_focused(cell(10)) and is_pencilled(tab, 10, :ring)
  expect remark(tab) == "Notes for Ida on beat 6. Pencil in a prop."
  press_each(tab, "o o 1")
  expect is_pencilled(tab, 10, :teapot) and tab.count(css(".pencilled, .strikes")) == 1
  press_each(tab, "o down o")
  expect is_pencilled(tab, 9, :ring) and tab.count(css(".pencilled")) == 1

  // Without the pencil, the selection goes back to the row's last circle.
  press_each(tab, "n 2")
  expect tab.is_focused(cell(5)) and cells(tab)[4] == "2"
  expect tab.is_visible(role(:img, "Otto on beat 5 holds the teapot, the ring pencilled in"))
}

test "a finger takes both kinds of note" {
  tab = open_with_touch("/")
  for target in ["Pencil", cell(9), "Pencil in the club", cell(1), "Strike out throw 1"] {
    tab.tap(target)
    wait(1s)
  }

  expect is_pencilled(tab, 9, :club) and strikes(tab, 1) == ["1"]
}

test "a wrong note doesn't stop a win, which hides and locks it until Undo" {
  tab = with_pencil()
  put(tab, 9, "Pencil in the club")
  tab.click("Pencil")
  solve_first_act(tab)
  expect remark(tab).starts_with("Bravo!") and tab.count(css(".pencilled")) == 0
  expect tab.is_visible(role(:img, "Otto on beat 5 holds the ring"))
  tab.click("Programme")
  expect tab.is_visible("Street Corner act 1, solved")
  tab.click("Close")
  tab.click("Pencil")
  tab.click(cell(9))
  press_each(tab, "o backspace")
  expect tab.is_disabled("Erase")
  tab.click("Undo")
  expect cells(tab) == ["1p", "2p", "3", "2", "1p", ""] and is_pencilled(tab, 9, :club)
  expect tab.name_of(cell(9)) == "Otto on beat 5 holds the ring, the club pencilled in"
  expect tab.count(css("#hand-9 .prop-shape[fill='{props.Prop.ring.color}']")) == 1
}

// All that the page says of the throws: the circles, arcs, props in hand and clues.
fn verdicts(tab: BrowserTab) -> List<Text> {
  parts = ".collides .falls .crowded .waiting .arc .carried .kept .broken .tally .trouble-remark"
  counts = parts.words().list().map(part => "{part}: {tab.count(css(part))}")
  counts + tab.texts(css(".hand, li.kept, li.broken, .remark"))
}

test "notes change nothing that collides, falls or is ticked, and don't stop a rehearsal" {
  tab = open_tab("/")
  press_each(tab, "1 down 2 p f 2 down 2 p")
  before = verdicts(tab)
  expect tab.count(css(".hand.collides")) == 2 and tab.count(css(".hand.falls")) == 1
  press_each(tab, "r n left 1 2 3 o up right right 1 2 p o o right o")
  expect tab.count(css(".pencilled")) == 3 and tab.count(css(".strikes")) == 2
  tab.click(cell(5))
  expect verdicts(tab) == before and tab.is_visible("Stop")
}

test "notes are saved with their act, and mark it begun" {
  tab = with_pencil()
  tab.press("1")
  tab.visit("/?act=street-2")
  expect strikes(tab, 0) == [] and not tab.is_checked("Pencil")
  tab.click("Programme")
  tab.click("Street Corner act 1, begun")
  expect strikes(tab, 0) == ["1"]
  tab.click("Start over")
  tab.click("Programme")
  expect tab.is_visible("Street Corner act 1, new")
}

test "a chart and a star that were saved before there were notes survive" {
  tab = open_tab("/")
  chart = `[{"height":1,"is_pass":true},null,null,null,null,null,null,null,null,null,null,null]`
  saved = `{"charts":{"street-1":` + chart + `},"solved":["fair-2"],"last_played":"street-1"}`
  tab.store(:local, "progress", saved)
  tab.reload()
  press_each(tab, "n down 1")
  tab.reload()
  expect cells(tab) == ["1p", "", "", "", "", ""] and strikes(tab, 1) == ["1"]
  tab.click("Programme")
  expect tab.is_visible("Village Fair act 2, solved")
}

test "saved notes that don't fit their act are ignored, and its throws are kept" {
  tab = open_tab("/")
  press_each(tab, "2 n down 1 3")
  saved = tab.stored(:local, "progress") else ""
  tab.store(:local, "progress", saved.replace(`"height":3`, `"height":5`))
  tab.reload()
  expect cells(tab)[0] == "2" and strikes(tab, 1) == []
}

test "two tabs share their notes, and neither undoes the other's" {
  one = with_pencil()
  other = with_pencil()
  one.press("1")
  other.press("2")
  expect strikes(one, 0) == ["1", "2"] and one.is_disabled("Undo")
  other.click("Undo")
  expect strikes(one, 0) == ["1"]
}
