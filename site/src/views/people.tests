import test_tabs { css, open_tab }
import ../pages {
  add_block, bars, busy_hamlet, choose, click_person, day_of, lane, names, on_the_road, open_hamlet,
  open_sample_with, open_town, pawn, problems, sample_problems, set_time, toggle, walks,
}
import ../rules/fixtures { ann, away, block, bob, cat, rain }
import ../rules/sample

with test_tabs

test "a day is shown with its walks" {
  tab = open_hamlet()
  expect day_of(tab, ann) == [
    "Walk to Cottage, 02:00–02:30", "Sleep at Cottage, 02:30–08:00", "Walk to Bakery, 08:00–08:10",
    "Work at Bakery, 08:10–16:00", "Walk to Inn, 16:00–16:20", "Free time at Inn, 16:20–18:00",
    "Wander at Inn, 18:00–02:00",
  ]
  expect tab.texts(css(".person .figure")) == ["1 h", "0 min"]
}

test "a bar over midnight is drawn at both ends of its strip" {
  tab = open_hamlet()
  tab.resize(1440, 900)
  whole = tab.bounding_box(css("#person-{ann} .strip"))
  evening = tab.bounding_box(css("#person-{ann} .continues"))
  morning = tab.bounding_box(css("#person-{ann} .continued"))
  edges = [evening.x, evening.x + evening.width, morning.x, morning.x + morning.width]
  expect edges.map(x => ((x - whole.x) / whole.width * 24.0).to_fixed(1))
    == ["18.0", "24.0", "0.0", "2.0"]
}

test "a condition changes the days that it overrides" {
  tab = open_hamlet()
  expect tab.has_text(css("#person-{cat}"), "Out of town")
  toggle(tab, "Rain")
  toggle(tab, "Fair")
  expect day_of(tab, ann)[3..5] == ["Work at Bakery, 08:10–22:00", "Walk to Inn, 22:00–22:20"]
  expect day_of(tab, cat).size == 4
  toggle(tab, "Fair")
  expect day_of(tab, cat).is_empty()
}

test "time away is drawn in its own way, hides the walk in it, and is in the legend and the panel" {
  var town = busy_hamlet()
  town.paint(away(ann, "18-2"))
  tab = open_town(town)
  day: List<Text> = [
    "Sleep at Cottage, 02:00–08:00",
    "Walk to Bakery, 08:00–08:10",
    "Work at Bakery, 08:10–16:00",
    "Away, 16:00–02:00",
  ]
  expect day_of(tab, ann) == day and tab.texts(css("#person-{ann} .figure")) == ["10 min"]
  expect tab.count(css("#person-{ann} .away")) == 2 and tab.count(css("#lane-0 .away")) == 2
  expect tab.texts(css(".legend li:has(.away)")) == ["Away"]
  click_person(tab, ann)
  expect tab.texts(css(".facts li")) == day
}

test "someone who's away all day is out of town, and isn't said to have no blocks" {
  var town = busy_hamlet()
  town.paint(away(cat, "9-10", when: rain))
  tab = open_town(town)
  click_person(tab, cat)
  said = css("#person-{cat} .strip, .facts li")
  expect tab.texts(said) == ["Out of town, with no blocks on such a day"]
  toggle(tab, "Rain")
  expect tab.texts(said) == ["Out of town, and away all day", "Out of town, and away all day"]
  toggle(tab, "Fair")
  expect day_of(tab, cat).has("Work at Bakery, 03:20–21:00")
}

test "showing just Marta leaves everything else as it was" {
  set_time_limit(120s)
  tab = open_tab("/")
  rest = css(
    "#person-{sample.marta} .strip, #person-{sample.marta} .figure, .shop, .quest, .problems, .map"
  )
  before = tab.texts(rest)
  tab.type("People to show", "Just Marta")
  expect names(tab) == ["Marta"] and tab.count(css(".lane")) == 4
  expect lane(tab)[0] == "Work at Bakery, 06:00–14:00"
  expect tab.count(css(".shop")) == 3 and tab.count(css(".quest")) == 4
  expect tab.texts(rest) == before and tab.count(css(".pawn")) == 6 and tab.is_disabled("Undo")
  tab.type("People to show", "Everyone")
  expect names(tab).size == 6
}

test "a person's panel shows just them, and goes back" {
  tab = open_hamlet()
  click_person(tab, bob)
  tab.click("Show just Bob")
  expect names(tab) == ["Bob"] and tab.value("People to show") == "{bob}"
  tab.click("Show everyone")
  expect names(tab) == ["Ann", "Bob", "Cat"]
}

test "someone who's deleted while shown alone comes back so, unless another was picked meanwhile" {
  tab = open_hamlet()
  click_person(tab, cat)
  for label in ["Show just Cat", "Delete"] { tab.click(label) }
  expect names(tab) == ["Ann", "Bob"]
  is_another_picked = each(false, true)
  if is_another_picked { click_person(tab, bob) }
  tab.click("Undo")
  shown: List<Text> = if is_another_picked { ["Ann", "Bob", "Cat"] } else { ["Cat"] }
  expect names(tab) == shown
  expect tab.count(css("#person-{if is_another_picked { bob } else { cat }} + .lanes")) == 1
}

test "showing one person passes to someone new, and ends when they or their town go" {
  tab = open_hamlet()
  tab.type("People to show", "Just Bob")
  tab.click("Add a person")
  expect names(tab) == ["Newcomer"]
  tab.click(each("Delete", "Undo"))
  expect names(tab) == ["Ann", "Bob", "Cat"]
  tab.click("Add a person")
  expect names(tab).size == 4
  tab.type("People to show", "Just Bob")
  choose(tab, "Start an empty town")
  for label in ["Replace", "Undo"] { tab.click(label) }
  expect names(tab).size == 4
}

test "a short time away doesn't get Marta to the orchard any sooner" {
  set_time_limit(120s)
  tab = open_sample_with([away(sample.marta, "18-18:15", when: sample.fair)])
  toggle(tab, "Harvest fair")
  expect walks(tab, sample.marta).has("Walk to Orchard, 18:15–18:31")
  expect on_the_road(tab, sample.marta) == "1 h 8 min"
  set_time(tab, "18:14")
  expect tab.count(css("#pawn-{sample.marta}")) == 0
  set_time(tab, "18:15")
  expect pawn(tab, sample.marta) == "Marta, walking from Square to Orchard"
  expect problems(tab) == sample_problems
}

test "Bram's time away holds only as much of his walk to work as fits in it" {
  set_time_limit(120s)
  (times, drawn, gaps, total): (Text, List<Text>, List<Text>, Text) = each(
    ("8:45-9", ["09:00–09:10"], ["09:00–09:10"], "1 h 52 min"),
    ("8:36-9", ["09:00–09:01"], ["09:00–09:01"], "1 h 43 min"),
    ("8:35-9", [], [], "1 h 42 min"),
    ("9:05-9:06", ["09:00–09:05", "09:06–09:25"], ["09:00–09:25"], "2 h 6 min"),
    ("12-12:01", ["09:00–09:25"], ["09:00–09:25", "12:00–12:01"], "2 h 7 min"),
  )
  tab = open_sample_with([away(sample.bram, times)])
  expect walks(tab, sample.bram).filter(leg => leg.contains("Smithy"))
    == drawn.map(span => "Walk to Smithy, {span}")
  expect bars(tab, "#shop-{sample.smithy} .strip").filter(bar => bar.starts_with("Unstaffed"))
    == gaps.map(span => "Unstaffed {span}")
  expect tab.has_text(css("#shop-{sample.smithy} .figure"), "No gaps") == gaps.is_empty()
  expect on_the_road(tab, sample.bram) == total
}

test "what's left of a walk is drawn after a time away that spans midnight" {
  set_time_limit(120s)
  tab = open_sample_with([
    away(sample.pip, "23:55-0:05"),
    block(sample.pip, "0:05-2", :sleep, sample.cottages),
  ])
  expect walks(tab, sample.pip)[0] == "Walk to Cottages, 00:05–00:36"
  expect on_the_road(tab, sample.pip) == "2 h 13 min"
}

test "a walk is named for where it's leading in its last drawn minute" {
  set_time_limit(120s)
  detour = block(sample.pip, "10:15-10:30", :wander, sample.square)
  tab = open_sample_with([detour, away(sample.pip, "10:30-20")])
  expect day_of(tab, sample.pip)[2..]
    == ["Walk to Jetty, 10:00–10:30", "Away, 10:30–20:00", "Work at Tavern, 20:00–02:00"]
}

test "going away drops none of the walks that are waiting" {
  set_time_limit(120s)
  tab = open_sample_with([
    block(sample.pip, "10:15-10:30", :wander, sample.square),
    away(sample.pip, "10:30-10:45"),
  ])
  expect walks(tab, sample.pip)[1..3]
    == ["Walk to Jetty, 10:00–10:30", "Walk to Jetty, 10:45–11:58"]
  expect on_the_road(tab, sample.pip) == "3 h 10 min"
  for (time, walk) in [
    ("10:55", "Cottages to Jetty"), ("10:56", "Jetty to Square"), ("11:27", "Square to Jetty"),
  ] {
    set_time(tab, time)
    expect pawn(tab, sample.pip) == "Pip, walking from {walk}"
  }
}

test "each walk is rounded by itself, so a missed block's place can be a minute's short cut" {
  set_time_limit(120s)
  tab = open_tab("/")
  click_person(tab, sample.bram)
  tab.click(css("#lane-0 .block[aria-label$='17:00–19:00']"))
  tab.type("Place", "Chapel")
  expect walks(tab, sample.bram).has("Walk to Chapel, 17:00–17:37")
  add_block(tab, "Usual day", "Wander", "17:00", "17:05")
  expect walks(tab, sample.bram).has("Walk to Chapel, 17:00–17:36")
  for (time, walk) in [("17:16", "Smithy to Square"), ("17:17", "Square to Chapel")] {
    set_time(tab, time)
    expect pawn(tab, sample.bram) == "Bram, walking from {walk}"
  }

  expect problems(tab, about: "misses a block") == [
    "Bram misses a block | They're on the road for all of 17:00–17:05 | On every day without Rain | Ordinary day, Harvest fair, Curfew, Harvest fair + Curfew",
  ]
}
