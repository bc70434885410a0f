import test_tabs { css, open_tab, wait }
import ../pages {
  day_of, on_the_road, open_hamlet, open_town, pawn, problems, sample_problems, set_time, toggle,
}
import ../rules/fixtures { ann, away, bakery, block, bob, cat, cottage, hamlet_with, inn }

with test_tabs

test "the map has a walker on the road, and people who share a place side by side" {
  tab = open_hamlet()
  set_time(tab, "2:10")
  expect pawn(tab, ann) == "Ann, walking from Inn to Cottage"
  expect tab.attribute(css("#pawn-{ann}"), "transform") == "translate(245 100)"
  set_time(tab, "2:30")
  expect pawn(tab, ann) == "Ann, asleep at Cottage"
  set_time(tab, "23:59")
  expect tab.attribute(css("#pawn-{ann}"), "transform") == "translate(343 100)"
  expect tab.attribute(css("#pawn-{bob}"), "transform") == "translate(357 100)"
  expect tab.count(css(".pawn")) == 2 and tab.count(css(".road")) == 3
  toggle(tab, "Fair")
  expect tab.count(css(".pawn")) == 3
}

test "a walker vanishes as they go away, and there's no road for a walk that's all out of sight" {
  // The walk to the inn is over at 09:30, the one to the bakery at 09:50 and the one home at 10:00.
  (leaving, back, roads) =
    each(("9:30", "0", 1), ("9:31", "0", 2), ("9:30", "10", 1), ("9:30", "9:59", 2))
  tab = open_town(hamlet_with([
    block(ann, "{back}-9", :sleep, cottage),
    block(ann, "9-9:10", :work, inn),
    block(ann, "9:10-{leaving}", :work, bakery),
    away(ann, "{leaving}-{back}"),
  ]))
  expect tab.count(css(".road")) == roads
  set_time(tab, "9:29")
  expect pawn(tab, ann) == "Ann, walking from Cottage to Inn"
  set_time(tab, leaving)
  expect tab.count(css(".pawn")) == 0 and tab.count(css(".lit")) == 0
}

test "an encounter can start only while there's time to finish it" {
  tab = open_hamlet()
  set_time(tab, each("23:45", "1:30"))
  expect tab.texts(css(".ready")) == ["Can start now: Gossip"]
  set_time(tab, "1:31")
  expect tab.texts(css(".ready")) == ["No encounter can start now."]
}

test "the day plays on through midnight until it's paused" {
  tab = open_hamlet()
  set_time(tab, "23:30")
  tab.click("Play the day")
  wait(1500ms)
  tab.click("Pause")
  wait(5s)
  expect tab.texts(css(".map time"))[0].starts_with("00:1")
}

test "someone who never arrives has a road for every walk, even one that's due while they're away" {
  // Her walks take 20 hours at the first scale, and 30 at the second.
  (crossing, stays, total, missed, roads): (Int, List<Text>, Text, Int, Int) =
    each((400, ["Wander at Cottage, 00:00–01:00"], "4 h", 4, 1), (600, [], "5 h", 5, 3))
  var town = hamlet_with([away(ann, "5-0")])
  for hour, place in [cottage, inn, cottage, inn, bakery] {
    town.paint(block(ann, "{hour}-{hour + 1}", :wander, place))
  }

  for id in [bob, cat] { town.remove_person(id) }
  town.set_crossing(crossing)
  tab = open_town(town)
  expect day_of(tab, ann).filter(leg => leg.starts_with("Wander")) == stays
  expect on_the_road(tab, ann) == total
    and problems(tab, about: "Ann misses a block").size == missed
  expect tab.count(css(".road")) == roads
}

test "it rains on the map under any condition that's weather, which changes nothing else" {
  set_time_limit(120s)
  tab = open_tab("/")
  toggle(tab, "Curfew")
  expect tab.count(css("#map .rain")) == 0
  tab.click("Edit the conditions")
  tab.type("Kind of Curfew", "Weather")
  tab.click("Done")
  expect tab.count(css("#map .rain")) == 1 and problems(tab) == sample_problems
  tab.click("Undo")
  expect tab.count(css("#map .rain")) == 0
}
