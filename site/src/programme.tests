import test_tabs { BrowserTab, css, open_blank_tab, open_tab }
import ./player { cell, cells, put, remark, solve_first_act, type_chart }
import ./samples { written }

with test_tabs

fn billed(tab: BrowserTab) -> Text { tab.texts(css("hgroup p")).join("") }

test "an act is chosen from the programme, and Back returns to the last" {
  tab = open_tab("/")
  expect tab.texts(css("hgroup h2")) == ["The Uninvited Teapot"]
  put(tab, 6, "Throw 2")
  tab.click("Programme")
  expect tab.is_visible("5 props over 8 beats, with throws up to 4")
  tab.click("Village Fair act 1, new")
  expect billed(tab) == "Village Fair · Act 1" and tab.address().ends_with("?act=fair-1")
  expect cells(tab) == List.filled(9, "") and tab.is_disabled("Undo")
  expect remark(tab).starts_with("Ida on beat 1") and tab.is_visible("Pass 4")
  tab.back()
  expect cells(tab) == ["", "", "", "", "", "2"]
}

test "going to a smaller act drops a selection that it has no cell for" {
  tab = open_tab("/?act=circus-1")
  tab.click(cell(19))
  tab.click("Programme")
  tab.click("Street Corner act 1, new")
  expect remark(tab).starts_with("Ida on beat 1")
}

test "going to another act leaves Pencil on and closes the list, and a reload turns Pencil off" {
  tab = open_tab("/")
  tab.click("Pencil")
  tab.click("Routes for the club")
  expect tab.count(css(".routes")) == 1
  tab.click("Programme")
  tab.click("Street Corner act 2, new")
  expect tab.is_checked("Pencil") and tab.count(css(".routes")) == 0
  tab.reload()
  expect not tab.is_checked("Pencil")
}

test "the programme marks what's begun and what's solved" {
  tab = open_tab("/")
  solve_first_act(tab)
  tab.click("Start over")
  tab.click("Undo")
  expect tab.is_visible("1 of the programme’s 20 acts solved")
  tab.click("Next act")
  expect billed(tab) == "Street Corner · Act 2"
  put(tab, 0, "Throw 1")
  tab.click("Programme")
  expect tab.is_visible("Street Corner act 1, solved")
    and tab.is_visible("Street Corner act 2, begun")
  expect tab.count(css(".ticket.new")) == 18
}

test "only the right chart marks an act as solved, and starting over doesn't unmark it" {
  tab = open_tab("/")
  type_chart(tab, written("2 . 2 2 . .", "1 3 1p . . ."))
  expect remark(tab).starts_with("That can be juggled")
  tab.click("Programme")
  expect tab.is_visible("Street Corner act 1, begun")
  tab.click("Close")
  tab.click("Start over")
  solve_first_act(tab)
  tab.click("Start over")
  tab.click("Programme")
  expect tab.is_visible("Street Corner act 1, solved")
}

test "a surprise is an act that isn't on the programme" {
  tab = open_tab("/")
  tab.click("Programme")
  tab.click("Surprise me at the Music Hall")
  expect billed(tab).strip_prefix("Music Hall · Act ")?.to_int() is some(number) and number > 5
}

test "a later visit resumes the last act that was played" {
  tab = open_tab("/?act=fair-1")
  put(tab, 0, "Pass 4")
  tab.visit("/")
  expect billed(tab) == "Village Fair · Act 1" and cells(tab)[0] == "4p"
}

test "an address that names no act gives the first" {
  tab = open_tab("/?act=moon-0")
  expect billed(tab) == "Street Corner · Act 1" and tab.address().ends_with("?act=street-1")
}

test "two tabs share a chart, and neither undoes the other's throws" {
  one = open_tab("/")
  other = open_tab("/")
  put(one, 0, "Pass 1")
  put(other, 1, "Pass 2")
  expect cells(one) == ["1p", "2p", "", "", "", ""] and one.is_disabled("Undo")
  other.visit("/?act=fair-1")
  put(other, 0, "Throw 1")
  expect billed(one) == "Street Corner · Act 1" and cells(one) == ["1p", "2p", "", "", "", ""]
}

test "a saved chart that doesn't fit its act is ignored" {
  tab = open_tab("/")
  put(tab, 0, "Throw 3")
  saved = tab.stored(:local, "progress") else ""
  for damaged in [saved.replace("3", "5"), saved.replace(",null]", "]"), "nonsense"] {
    tab.store(:local, "progress", saved)
    tab.reload()
    expect cells(tab)[0] == "3"
    tab.store(:local, "progress", damaged)
    tab.reload()
    expect cells(tab) == ["", "", "", "", "", ""]
  }
}

test "progress that can't be read is set aside, and new work is saved" {
  tab = open_blank_tab()
  tab.store(:local, "progress", "nonsense")
  tab.visit("/")
  put(tab, 0, "Pass 1")
  tab.reload()
  expect cells(tab)[0] == "1p" and tab.stored(:local, "progress.unread") == "nonsense"
}

test "the game goes on when nothing can be saved" {
  tab = open_tab("/")
  tab.set_storage_full(true)
  solve_first_act(tab)
  expect remark(tab).starts_with("Bravo!")
}
