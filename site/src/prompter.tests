import test_tabs { css, open_tab }
import ./player { cells, put, remark }

with test_tabs

test "a hint points at a cell first, and fills it in when asked again" {
  tab = open_tab("/")
  tab.click("Hint")
  expect tab.count(css(".hinted[data-hand='5']")) == 1 and remark(tab).contains("the teapot")
  expect cells(tab) == ["", "", "", "", "", ""]
  tab.click("Show me")
  expect cells(tab) == ["", "", "", "", "1p", ""] and tab.count(css(".hinted")) == 0
}

test "a hint that points at the catch selects the throw that it fills in" {
  tab = open_tab("/")
  put(tab, 1, "Pass 2")
  tab.click("Hint")
  expect tab.count(css(".hinted[data-hand='3']")) == 1
  tab.click("Show me")
  expect remark(tab) == "Ida on beat 1 passes the ring to Otto on beat 2."
}

test "a wrong throw is pointed out, and can be erased" {
  tab = open_tab("/")
  put(tab, 0, "Throw 2")
  put(tab, 1, "Pass 2")
  tab.click("Hint")
  expect remark(tab) == "Ida’s 2 on beat 1 isn’t part of this act."
  tab.click(player.cell(1))
  tab.click("Erase it")
  expect cells(tab) == ["", "2p", "", "", "", ""]
}

test "a hint goes when the chart or the act changes" {
  tab = open_tab("/")
  tab.click("Hint")
  tab.click("Throw 1")
  expect tab.is_visible("Hint")
  tab.click("Hint")
  tab.click("Programme")
  tab.click("Street Corner act 2, new")
  expect tab.is_visible("Hint") and tab.count(css(".hinted")) == 0
}

test "hints alone solve the largest kind of act" {
  tab = open_tab("/?act=circus-1")
  for _ in 0..cells(tab).size * 2 { tab.press("h") }
  expect remark(tab).starts_with("Bravo!") and tab.count(css("li.kept")) == 13
  tab.press("h")
  expect remark(tab).starts_with("Bravo!")
}
