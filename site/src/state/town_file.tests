// Downloading a town, opening one in its place, and refusing a file.
import test_tabs { BrowserTab, css, open_blank_tab, open_tab }
import ../pages {
  add_rule, block_at, busy_hamlet, chances, choose, day_of, lane, limit_wait, on_the_road,
  open_file, open_hamlet, open_town, problems, sample_problems, saved_town, set_activity, set_aside,
}
import ../rules/fixtures { ann, bob }
import ../rules/parts { Person, Quest }
import ../rules/sample

with test_tabs

test "a downloaded town opens as it was" {
  tab = open_hamlet()
  before = tab.texts(css("main"))
  tab.click("Download")
  choose(tab, "Open the sample town")
  tab.click("Replace")
  expect tab.is_visible("Wickerford")
  open_file(tab, tab.downloads()[0].text())
  tab.click("Replace")
  expect tab.texts(css("main")) == before
  tab.click("Undo")
  expect tab.is_visible("Wickerford")
}

test "opening a file doesn't replace the saved town unasked" {
  tab = open_hamlet()
  open_file(tab, json.encode(Town("Elsewhere")))
  tab.reload()
  expect tab.is_visible("Hamlet")
}

test "every way to replace the town asks first, and goes by the answer" {
  tab = open_hamlet()
  next = each(Town("New town"), sample.wickerford(), Town("Elsewhere"))
  for answer in ["Cancel", "Replace"] {
    match next.name {
      "New town" => choose(tab, "Start an empty town")
      "Wickerford" => choose(tab, "Open the sample town")
      else => open_file(tab, json.encode(next))
    }

    expect saved_town(tab) == busy_hamlet() and tab.is_visible("Replace Hamlet?")
    tab.click(answer)
  }

  expect saved_town(tab) == next
}

test "however a town comes in, each cast has everyone once, in the order that they're first named" {
  (named, cast): (List<Int>, List<Int>) = each(
    ([bob, ann, bob], [bob, ann]),
    ([ann, ann, bob, bob], [ann, bob]),
    ([bob, ann], [bob, ann]),
  )
  var given = busy_hamlet(), expected = busy_hamlet()
  for id in [20, 21] {
    given.put_quest(Quest { ..given.quests[0], id, cast: named })
    expected.put_quest(Quest { ..expected.quests[0], id, cast })
  }

  is_file = each(true, false)
  tab = open_town(if is_file { Town("Empty") } else { given })
  if is_file {
    open_file(tab, json.encode(given))
    tab.click("Replace")
  }

  tab.click("Download")
  expect json.try_decode<Town>(tab.downloads()[0].text()) == expected
}

test "a file that isn't a sound town is refused" {
  tab = open_hamlet()
  tab.click("Download")
  saved = tab.downloads()[0].text()
  open_file(
    tab,
    each("", "[1]", `{"name": "some-package"}`, saved.replace(`"place": 3`, `"place": 99`)),
  )
  expect tab.has_text(css(".toast"), "That file wasn't opened.") and tab.is_disabled("Undo")
}

test "a file that has a misspelled name is refused, and the page says where" {
  tab = open_hamlet()
  (name, part) = each(("is_alone", "quests[0]"), ("hours", "places[1]"))
  open_file(tab, json.encode(busy_hamlet()).replace(name, "typo"))
  expect tab.count(css(".toast"), showing: part) == 1 and not tab.is_visible("Replace Hamlet?")
}

test "a refused file's fault is put in plain words" {
  set_time_limit(120s)
  tab = open_hamlet()
  (from, to, reason) = each(
    (
      `"needs":[]`,
      `"needs":[99]`,
      "The quest “The bribe” needs a condition that isn't in the town",
    ),
    (
      `"start":180`,
      `"start":181`,
      "Two of Odile's usual blocks overlap: 03:01–11:01 and 11:00–14:00.",
    ),
  )
  open_file(tab, json.encode(sample.wickerford()).replace(from, to))
  expect tab.has_text(css(".toast"), "That file wasn't opened. {reason}")
  expect saved_town(tab) == busy_hamlet() and not tab.is_visible("Replace Hamlet?")
}

test "a file that's over 1 MB is refused" {
  tab = open_hamlet()
  tab.click("Download")
  open_file(tab, tab.downloads()[0].text().pad_end(1_000_001))
  expect tab.has_text(css(".toast"), "It's over 1 MB.") and tab.is_disabled("Undo")
}

// A long name stands in for thousands of blocks, which would be slow to draw.
fn town_of_size(bytes: Int) -> Town {
  var town = busy_hamlet()
  padding = bytes - json.encode(town).size
  town.put_person(Person { ..town.people[2], name: "Cat{".".repeat(padding)}" })
  town
}

test "a town of nearly 1 MB opens again after it's downloaded" {
  tab = open_town(town_of_size(999_500))
  tab.click("Download")
  open_file(tab, tab.downloads()[0].text())
  expect tab.is_visible("Replace Hamlet?")
}

test "at any size, a download opens again or else the page says at once that it won't" {
  set_time_limit(120s)
  bytes = each(990_000, 1_000_000, 1_000_001)
  tab = open_town(town_of_size(bytes))
  tab.click("Download")
  text = tab.downloads()[0].text()
  expect json.try_decode<Town>(text) == town_of_size(bytes)
  expect tab.count(css(".toast"), showing: "too large to open")
    == if bytes > 1_000_000 { 1 } else { 0 }
  open_file(tab, text)
  expect tab.is_visible("Replace Hamlet?") == (bytes <= 1_000_000)
}

fn set_one_of_each(tab: BrowserTab) {
  add_rule(tab, "Harvest fair", "never with", "Curfew")
  for label in ["Bakery", "Closed in Harvest fair", "Sweethearts"] { tab.click(label) }
  tab.type("Rain, for this quest", "Needed")
  limit_wait(tab, "23 h")
}

test "the settings go with a download to a fresh browser, and each is one step to undo" {
  set_time_limit(120s)
  tab = open_tab("/")
  set_one_of_each(tab)
  tab.click("Download")
  fresh = open_tab("/", browser: "another")
  expect set_aside(fresh).is_empty()
  open_file(fresh, tab.downloads()[0].text())
  fresh.click("Replace")
  expect saved_town(fresh) == saved_town(tab)
  expect problems(fresh) == problems(tab) and problems(tab).size == 3
  expect set_aside(fresh) == set_aside(tab) and set_aside(tab).size == 7
  for _ in 0..4 { tab.click("Undo") }
  expect saved_town(tab) == sample.wickerford() and tab.is_disabled("Undo")
}

// Odile's night at the jetty is spent away, and the town has been downloaded.
fn open_with_odile_away() -> BrowserTab {
  tab = open_tab("/")
  tab.click(block_at("23:30–02:00"))
  set_activity(tab, "Away")
  tab.click("Download")
  tab
}

test "time away goes with a download, and only Undo brings back a block's old place" {
  set_time_limit(120s)
  tab = open_with_odile_away()
  fresh = open_tab("/", browser: "another")
  open_file(fresh, tab.downloads()[0].text())
  fresh.click("Replace")
  for shown in [tab, fresh] {
    expect day_of(shown, sample.odile)[0] == "Free time at Tavern, 02:00–03:00"
    expect on_the_road(shown, sample.odile) == "54 min"
    expect chances(shown, sample.bribe) == ["Possible 15:20–16:30", "23 h 9 min"]
  }

  expect saved_town(fresh) == saved_town(tab)
  set_activity(tab, "Wander")
  expect lane(tab)[4] == "Wander at Square, 23:30–02:00"
  for _ in 0..2 { tab.click("Undo") }
  expect lane(tab)[4] == "Wander at Jetty, 23:30–02:00"
}

// The sample, as the page wrote it before there were Away blocks.
const before_away: Str = embed "before_away.json"

test "a file is refused if its Away block has a place, or another has none" {
  set_time_limit(120s)
  tab = open_with_odile_away()
  before = saved_town(tab)
  (file, reason) = each(
    (
      tab.downloads()[0].text().replace(`"away"`, `"away", "place": 8`),
      "is Away, so it can't have a place.",
    ),
    (
      before_away.replace(`150},"activity":"wander","place":8`, `150},"activity":"wander"`),
      "has no place, and only an Away block can do without one.",
    ),
  )
  open_file(tab, file)
  expect tab.has_text(
    css(".toast"),
    "That file wasn't opened. One of Odile's usual blocks, 23:30–02:00, {reason}",
  )
  expect saved_town(tab) == before and not tab.is_visible("Replace")
}

test "a file from before there were Away blocks opens with the problems that it had" {
  set_time_limit(120s)
  tab = open_with_odile_away()
  open_file(tab, before_away)
  tab.click("Replace")
  expect saved_town(tab) == sample.wickerford()
  expect problems(tab) == sample_problems
}

// The sample, as the page wrote it before there were any settings.
const before_settings: Str = embed "before_settings.json"

test "an older town opens with the problems that it had, and nothing set aside" {
  set_time_limit(120s)
  is_file = each(true, false)
  tab = open_blank_tab()
  if not is_file { tab.store(:local, "town", before_settings) }
  tab.visit("/")
  if is_file {
    tab.click("Add a quest")
    open_file(tab, before_settings)
    tab.click("Replace")
  }

  expect saved_town(tab) == sample.wickerford() and tab.count(css(".alert")) == 0
  expect problems(tab) == sample_problems
  expect set_aside(tab).is_empty() and tab.is_visible("8 can happen")
}
