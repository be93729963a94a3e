import test_tabs { open_tab }
import ./player { cells, put }

with test_tabs

test "Start over can be undone after another tab has played a different act" {
  one = open_tab("/?act=street-1")
  other = open_tab("/?act=fair-1")
  put(one, 0, "Pass 1")
  one.click("Start over")
  put(other, 0, "Throw 1")
  one.press("ctrl+z")
  expect cells(one) == ["1p", "", "", "", "", ""]
}

test "Start over can be undone after a look at another act" {
  tab = open_tab("/?act=street-1")
  put(tab, 0, "Pass 1")
  tab.click("Start over")
  tab.click("Programme")
  tab.click("Village Fair act 1, new")
  tab.back()
  tab.press("ctrl+z")
  expect cells(tab) == ["1p", "", "", "", "", ""]
}
