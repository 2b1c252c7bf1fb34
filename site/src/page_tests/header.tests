// The header's Sound and How to play.
import test_tabs { css }
import ./player { open_game }

with test_tabs

test "the sound can be turned off, and stays off" {
  tab = open_game()
  expect tab.attribute("Sound", "aria-pressed") == "true"
  tab.click("Sound")
  tab.reload()
  expect tab.attribute("Sound", "aria-pressed") == "false"
}

test "the help mentions plurals" {
  tab = open_game()
  tab.click("How to play")
  expect tab.has_text(css(".help"), "is taken as its singular, so SOCKS grows as SOCK.")
}

test "the help explains the calendar, the deep tide and the streak" {
  tab = open_game()
  tab.click("How to play")
  expect tab.texts(css(".help dt")).ends_with(["Calendar", "Deep tide", "Streak"])
}
