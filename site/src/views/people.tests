import test_tabs { css, open_tab }
import ../pages {
  busy_hamlet, choose, click_person, day_of, lane, names, open_hamlet, open_town, toggle,
}
import ../rules/fixtures { ann, away, bob, cat, rain }
import ../rules/sample

with test_tabs

test "a day is shown with its walks" {
  tab = open_hamlet()
  expect day_of(tab, ann) == [
    "Walk to Cottage, 02:00–02:30", "Sleep at Cottage, 02:30–08:00", "Walk to Bakery, 08:00–08:10",
    "Work at Bakery, 08:10–16:00", "Walk to Inn, 16:00–16:20", "Free time at Inn, 16:20–18:00",
    "Wander at Inn, 18:00–02:00",
  ]
  expect tab.texts(css(".person .figure")) == ["1 h", "0 min"]
}

test "a bar over midnight is drawn at both ends of its strip" {
  tab = open_hamlet()
  tab.resize(1440, 900)
  whole = tab.bounding_box(css("#person-{ann} .strip"))
  evening = tab.bounding_box(css("#person-{ann} .continues"))
  morning = tab.bounding_box(css("#person-{ann} .continued"))
  edges = [evening.x, evening.x + evening.width, morning.x, morning.x + morning.width]
  expect edges.map(x => ((x - whole.x) / whole.width * 24.0).to_fixed(1))
    == ["18.0", "24.0", "0.0", "2.0"]
}

test "a condition changes the days that it overrides" {
  tab = open_hamlet()
  expect tab.has_text(css("#person-{cat}"), "Out of town")
  toggle(tab, "Rain")
  toggle(tab, "Fair")
  expect day_of(tab, ann)[3..5] == ["Work at Bakery, 08:10–22:00", "Walk to Inn, 22:00–22:20"]
  expect day_of(tab, cat).size == 4
  toggle(tab, "Fair")
  expect day_of(tab, cat).is_empty()
}

test "time away is drawn in its own way, hides the walk in it, and is in the legend and the panel" {
  var town = busy_hamlet()
  town.paint(away(ann, "18-2"))
  tab = open_town(town)
  day: List<Text> = [
    "Sleep at Cottage, 02:00–08:00",
    "Walk to Bakery, 08:00–08:10",
    "Work at Bakery, 08:10–16:00",
    "Away, 16:00–02:00",
  ]
  expect day_of(tab, ann) == day and tab.texts(css("#person-{ann} .figure")) == ["10 min"]
  expect tab.count(css("#person-{ann} .away")) == 2 and tab.count(css("#lane-0 .away")) == 2
  expect tab.texts(css(".legend li:has(.away)")) == ["Away"]
  click_person(tab, ann)
  expect tab.texts(css(".facts li")) == day
}

test "someone who's away all day is out of town, and isn't said to have no blocks" {
  var town = busy_hamlet()
  town.paint(away(cat, "9-10", when: rain))
  tab = open_town(town)
  click_person(tab, cat)
  said = css("#person-{cat} .strip, .facts li")
  expect tab.texts(said) == ["Out of town, with no blocks on such a day"]
  toggle(tab, "Rain")
  expect tab.texts(said) == ["Out of town, and away all day", "Out of town, and away all day"]
  toggle(tab, "Fair")
  expect day_of(tab, cat).has("Work at Bakery, 03:20–21:00")
}

test "showing just Marta leaves everything else as it was" {
  set_time_limit(120s)
  tab = open_tab("/")
  rest = css(
    "#person-{sample.marta} .strip, #person-{sample.marta} .figure, .shop, .quest, .problems, .map"
  )
  before = tab.texts(rest)
  tab.type("People to show", "Just Marta")
  expect names(tab) == ["Marta"] and tab.count(css(".lane")) == 4
  expect lane(tab)[0] == "Work at Bakery, 06:00–14:00"
  expect tab.count(css(".shop")) == 3 and tab.count(css(".quest")) == 4
  expect tab.texts(rest) == before and tab.count(css(".pawn")) == 6 and tab.is_disabled("Undo")
  tab.type("People to show", "Everyone")
  expect names(tab).size == 6
}

test "a person's panel shows just them, and goes back" {
  tab = open_hamlet()
  click_person(tab, bob)
  tab.click("Show just Bob")
  expect names(tab) == ["Bob"] and tab.value("People to show") == "{bob}"
  tab.click("Show everyone")
  expect names(tab) == ["Ann", "Bob", "Cat"]
}

test "showing one person passes to someone new, and ends when they or their town go" {
  tab = open_hamlet()
  tab.type("People to show", "Just Bob")
  tab.click("Add a person")
  expect names(tab) == ["Newcomer"]
  tab.click(each("Delete", "Undo"))
  expect names(tab) == ["Ann", "Bob", "Cat"]
  tab.click("Add a person")
  expect names(tab).size == 4
  tab.type("People to show", "Just Bob")
  choose(tab, "Start an empty town")
  for label in ["Replace", "Undo"] { tab.click(label) }
  expect names(tab).size == 4
}
