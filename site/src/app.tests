import test_tabs { css, open_tab }
import ./pages {
  block_at, chances, choose, click_person, day_of, lane, open_hamlet, problems, sample_problems,
  walks,
}
import ./rules/sample

with test_tabs

test "a first visit opens the sample town" {
  tab = open_tab("/")
  expect tab.is_visible("Wickerford") and tab.count(css(".person")) == 6
}

test "random use never breaks the page" {
  set_time_limit(5m)
  tab = open_hamlet()
  tab.run_random_steps(150)
}

test "the page fits a phone, with its panel in sight" {
  tab = open_tab("/")
  tab.resize(390, 800)
  tab.click("The bribe")
  panel = tab.bounding_box(css(".editor"))
  expect panel.width <= 390.0 and panel.y + panel.height <= 800.0
  expect not tab.overflows_horizontally(css("html"))
    and not tab.overflows_horizontally(css(".timeline"))
}

test "an empty town says what to add, and can be built up" {
  tab = open_hamlet()
  choose(tab, "Start an empty town")
  tab.click("Cancel")
  expect tab.count(css(".person")) == 3
  choose(tab, "Start an empty town")
  tab.click("Replace")
  expect tab.is_visible("Add a person, to give them a day.")
    and tab.is_visible("1 combination checked")
  tab.click("Add a person")
  tab.click("Add a block to Usual day")
  expect tab.is_visible("Add a place to the map first.")
  tab.click("Add a place")
  tab.click("Add a block to Usual day")
  expect lane(tab) == ["Wander at New place, 12:00–14:00"]
}

test "README.md's example finds why Sweethearts is impossible, and mends it" {
  set_time_limit(120s)
  tab = open_tab("/")
  expect problems(tab, about: "Sweethearts") == [
    "“Sweethearts” is impossible | The best chance lasts 29 min, and it needs 30 min | On every day with Harvest fair, but not Rain | Harvest fair, Harvest fair + Curfew",
  ]
  click_person(tab, sample.marta)
  tab.click(block_at("11:00–18:00"))
  expect tab.is_visible("Marta, Harvest fair") and tab.value("Until") == "18:00"
  expect walks(tab, sample.marta).has("Walk to Orchard, 18:00–18:31")
  expect day_of(tab, sample.bram).has("Walk to Tavern, 19:00–19:43")
  tab.type("Until", "17:45")
  tab.click("Set times")
  expect problems(tab) == sample_problems.filter(entry => not entry.contains("Sweethearts"))
  expect problems(tab).size == 4
  expect chances(tab, sample.sweethearts) == ["Possible 18:16–19:00", "23 h 45 min"]
  tab.click("Every combination")
  expect tab.texts(css("#report-{sample.sweethearts} .badge"))
    == ["Always possible, within 23 h 45 min"]
}
