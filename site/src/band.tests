import test_tabs { open_tab, wait }
import ./player { solve_first_act }

with test_tabs

test "sound is off until it's asked for, is remembered, and doesn't hold up the act" {
  tab = open_tab("/")
  expect tab.attribute("Sound", "aria-pressed") == "false"
  tab.click("Sound")
  tab.reload()
  expect tab.attribute("Sound", "aria-pressed") == "true"
  solve_first_act(tab)
  wait(7s)
  expect tab.is_visible("Watch the act")
}
