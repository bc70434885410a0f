// Downloading a town, opening one in its place, and refusing a file.
import test_tabs { BrowserTab, css, open_blank_tab, open_tab }
import ../pages {
  add_rule, block_at, chances, day_of, lane, limit_wait, on_the_road, open_file, problems,
  sample_problems, saved_town, set_activity, set_aside,
}
import ../rules/sample

with test_tabs

fn set_one_of_each(tab: BrowserTab) {
  add_rule(tab, "Harvest fair", "never with", "Curfew")
  for label in ["Bakery", "Closed in Harvest fair", "Sweethearts"] { tab.click(label) }
  tab.type("Rain, for this quest", "Needed")
  limit_wait(tab, "23 h")
}

test "the settings go with a download to a fresh browser, and each is one step to undo" {
  set_time_limit(120s)
  tab = open_tab("/")
  set_one_of_each(tab)
  tab.click("Download")
  fresh = open_tab("/", browser: "another")
  expect set_aside(fresh).is_empty()
  open_file(fresh, tab.downloads()[0].text())
  fresh.click("Replace")
  expect saved_town(fresh) == saved_town(tab)
  expect problems(fresh) == problems(tab) and problems(tab).size == 3
  expect set_aside(fresh) == set_aside(tab) and set_aside(tab).size == 7
  for _ in 0..4 { tab.click("Undo") }
  expect saved_town(tab) == sample.wickerford() and tab.is_disabled("Undo")
}

// Odile's night at the jetty is spent away, and the town has been downloaded.
fn open_with_odile_away() -> BrowserTab {
  tab = open_tab("/")
  tab.click(block_at("23:30–02:00"))
  set_activity(tab, "Away")
  tab.click("Download")
  tab
}

test "time away goes with a download, and only Undo brings back a block's old place" {
  set_time_limit(120s)
  tab = open_with_odile_away()
  fresh = open_tab("/", browser: "another")
  open_file(fresh, tab.downloads()[0].text())
  fresh.click("Replace")
  for shown in [tab, fresh] {
    expect day_of(shown, sample.odile)[0] == "Free time at Tavern, 02:00–03:00"
    expect on_the_road(shown, sample.odile) == "54 min"
    expect chances(shown, sample.bribe) == ["Possible 15:20–16:30", "23 h 9 min"]
  }

  expect saved_town(fresh) == saved_town(tab)
  set_activity(tab, "Wander")
  expect lane(tab)[4] == "Wander at Square, 23:30–02:00"
  for _ in 0..2 { tab.click("Undo") }
  expect lane(tab)[4] == "Wander at Jetty, 23:30–02:00"
}

// The sample, as the page wrote it before there were Away blocks.
const before_away: Str = embed "before_away.json"

test "a file is refused if its Away block has a place, or another has none" {
  set_time_limit(120s)
  tab = open_with_odile_away()
  before = saved_town(tab)
  (file, reason) = each(
    (
      tab.downloads()[0].text().replace(`"away"`, `"away", "place": 8`),
      "is Away, so it can't have a place.",
    ),
    (
      before_away.replace(`150},"activity":"wander","place":8`, `150},"activity":"wander"`),
      "has no place, and only an Away block can do without one.",
    ),
  )
  open_file(tab, file)
  expect tab.has_text(
    css(".toast"),
    "That file wasn't opened. One of Odile's usual blocks, 23:30–02:00, {reason}",
  )
  expect saved_town(tab) == before and not tab.is_visible("Replace")
}

test "a file from before there were Away blocks opens with the problems that it had" {
  set_time_limit(120s)
  tab = open_with_odile_away()
  open_file(tab, before_away)
  tab.click("Replace")
  expect saved_town(tab) == sample.wickerford()
  expect problems(tab) == sample_problems
}

// The sample, as the page wrote it before there were any settings.
const before_settings: Str = embed "before_settings.json"

test "an older town opens with the problems that it had, and nothing set aside" {
  set_time_limit(120s)
  is_file = each(true, false)
  tab = open_blank_tab()
  if not is_file { tab.store(:local, "town", before_settings) }
  tab.visit("/")
  if is_file {
    tab.click("Add a quest")
    open_file(tab, before_settings)
    tab.click("Replace")
  }

  expect saved_town(tab) == sample.wickerford() and tab.count(css(".alert")) == 0
  expect problems(tab) == sample_problems
  expect set_aside(tab).is_empty() and tab.is_visible("8 can happen")
}
