import test_tabs { css, open_tab, wait }
import ./playing { solve_lobby }

test "sound is off at first, and the walks play out with it on" with test_tabs {
  tab = open_tab("/")
  expect tab.attribute("Sound", "aria-pressed") == "false"
  tab.click("Sound")
  expect tab.attribute("Sound", "aria-pressed") == "true"
  solve_lobby(tab)
  wait(3.2s)
  expect tab.count(css(".walk .spark")) == 5
}
