import test_tabs { css }
import ../pages { day_of, open_hamlet, toggle }
import ../rules/fixtures { ann, cat }

with test_tabs

test "a day is shown with its walks" {
  tab = open_hamlet()
  expect day_of(tab, ann) == [
    "Walk to Cottage, 02:00–02:30", "Sleep at Cottage, 02:30–08:00", "Walk to Bakery, 08:00–08:10",
    "Work at Bakery, 08:10–16:00", "Walk to Inn, 16:00–16:20", "Free time at Inn, 16:20–18:00",
    "Wander at Inn, 18:00–02:00",
  ]
  expect tab.texts(css(".person .figure")) == ["1 h", "0 min"]
}

test "a bar over midnight is drawn at both ends of its strip" {
  tab = open_hamlet()
  tab.resize(1440, 900)
  whole = tab.bounding_box(css("#person-4 .strip"))
  evening = tab.bounding_box(css("#person-4 .continues"))
  morning = tab.bounding_box(css("#person-4 .continued"))
  edges = [evening.x, evening.x + evening.width, morning.x, morning.x + morning.width]
  expect edges.map(x => ((x - whole.x) / whole.width * 24.0).to_fixed(1))
    == ["18.0", "24.0", "0.0", "2.0"]
}

test "a condition changes the days that it overrides" {
  tab = open_hamlet()
  expect tab.has_text(css("#person-6"), "Out of town")
  toggle(tab, "Rain")
  toggle(tab, "Fair")
  expect day_of(tab, ann)[3..5] == ["Work at Bakery, 08:10–22:00", "Walk to Inn, 22:00–22:20"]
  expect day_of(tab, cat).size == 4
  toggle(tab, "Fair")
  expect day_of(tab, cat).is_empty()
}
