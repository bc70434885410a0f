import test_tabs { css, open_tab }
import ./pages { choose, lane, open_hamlet }

with test_tabs

test "a first visit opens the sample town" {
  tab = open_tab("/")
  expect tab.is_visible("Wickerford") and tab.count(css(".person")) == 6
}

test "random use never breaks the page" {
  set_time_limit(5m)
  tab = open_hamlet()
  tab.run_random_steps(150)
}

test "the page fits a phone, with its panel in sight" {
  tab = open_tab("/")
  tab.resize(390, 800)
  tab.click("The bribe")
  panel = tab.bounding_box(css(".editor"))
  expect panel.width <= 390.0 and panel.y + panel.height <= 800.0
  expect not tab.overflows_horizontally(css("html"))
    and not tab.overflows_horizontally(css(".timeline"))
}

test "an empty town says what to add, and can be built up" {
  tab = open_hamlet()
  choose(tab, "Start an empty town")
  tab.click("Cancel")
  expect tab.count(css(".person")) == 3
  choose(tab, "Start an empty town")
  tab.click("Replace")
  expect tab.is_visible("Add a person, to give them a day.")
    and tab.is_visible("1 combination checked")
  tab.click("Add a person")
  tab.click("Add a block to Usual day")
  expect tab.is_visible("Add a place to the map first.")
  tab.click("Add a place")
  tab.click("Add a block to Usual day")
  expect lane(tab) == ["Wander at New place, 12:00–14:00"]
}
