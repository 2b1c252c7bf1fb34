import test_tabs { css }
import ./page_tests/player { animals, open_game, open_pool }

with test_tabs

test "today's tide has its own pool, which outlasts a reload" {
  tab = open_game()
  open_pool(tab, "Today's tide")
  arms = animals(tab)
  expect tab.texts(css(".eyebrow")) == ["The tide of 2027-03-01"]
  expect tab.count(css(".arm")) == 3 and tab.count(css(".wanted")) == 0
  tab.reload()
  expect animals(tab) == arms
}

test "the sound can be turned off, and stays off" {
  tab = open_game()
  expect tab.attribute("Sound", "aria-pressed") == "true"
  tab.click("Sound")
  tab.reload()
  expect tab.attribute("Sound", "aria-pressed") == "false"
}
