import test_tabs { css }
import ../pages { busy_hamlet, day_of, open_hamlet, open_town, toggle }
import ../rules/fixtures { ann, block, cottage, fair }

with test_tabs

test "conditions are added up to the limit, and every combination of them is checked" {
  tab = open_hamlet()
  tab.click("Edit the conditions")
  tab.click("Add a condition")
  tab.type("Name of New event", "War")
  tab.click("Done")
  expect tab.texts(css(".grave button")) == ["Rain + Fair", "Rain + Fair + War"]
  expect tab.count(css(".lane")) == 4
  tab.click("Edit the conditions")
  for _ in 0..3 { tab.click("Add a condition") }
  expect tab.is_disabled("Add a condition")
  tab.click("Done")
  tab.click("and 12 more")
  expect tab.is_visible("64 combinations checked") and tab.count(css(".grave button")) == 16
}

test "a condition that's deleted while it's shown takes its overrides with it" {
  tab = open_hamlet()
  toggle(tab, "Rain")
  tab.click("Edit the conditions")
  tab.click("Delete Rain")
  tab.click("Done")
  expect tab.texts(css(".quest .figure")) == ["14 h 49 min"] and tab.count(css(".grave")) == 0
}

test "a new condition starts off, even if it has the id of one that was on" {
  tab = open_hamlet()
  for label in ["Edit the conditions", "Add a condition", "Done"] { tab.click(label) }
  toggle(tab, "New event")
  for label in ["Edit the conditions", "Delete New event", "Add a condition", "Done"] {
    tab.click(label)
  }

  expect tab.texts(css(".toggle[aria-pressed=false]")) == ["Rain", "Fair", "New event"]
}

test "the lower condition wins, so reordering them changes the day" {
  var both = busy_hamlet()
  both.paint(block(ann, "16-22", :wander, cottage, when: fair))
  tab = open_town(both)
  for name in ["Rain", "Fair"] { toggle(tab, name) }
  expect day_of(tab, ann).has("Wander at Cottage, 16:10–22:00")
  tab.click("Edit the conditions")
  tab.focus(css("dialog li:first-child button:not(.danger)"))
  for key in ["space", "down", "space"] { tab.press(key) }
  tab.click("Done")
  expect day_of(tab, ann).has("Work at Bakery, 08:10–22:00")
}
