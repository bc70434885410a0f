import test_tabs
import ../pages { choose, day_of, open_hamlet }
import ../rules/fixtures { ann }

with test_tabs

test "the scale changes every walk" {
  tab = open_hamlet()
  choose(tab, "Name and scale…")
  tab.type("The town's name", "Sprawl")
  tab.type("Minutes to walk across the map", "120")
  tab.click("Done")
  expect tab.is_visible("Sprawl") and day_of(tab, ann)[0] == "Walk to Cottage, 02:00–03:30"
}
