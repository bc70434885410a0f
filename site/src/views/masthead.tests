import json
import test_tabs { css, open_blank_tab, role }
import ../pages {
  block_at, busy_hamlet, choose, day_of, lane, open_file, open_hamlet, open_town, saved_town,
}
import ../rules/fixtures { ann, bakery, block, bob, hamlet_with }
import ../rules/parts { Person, Quest }

with test_tabs

test "the scale changes every walk" {
  tab = open_hamlet()
  choose(tab, "Name and scale…")
  tab.type("The town's name", "Sprawl")
  tab.type("Minutes to walk across the map", "120")
  tab.click("Done")
  expect tab.is_visible("Sprawl") and day_of(tab, ann)[0] == "Walk to Cottage, 02:00–03:30"
}

test "a downloaded town opens as it was" {
  tab = open_hamlet()
  before = tab.texts(css("main"))
  tab.click("Download")
  choose(tab, "Open the sample town")
  tab.click("Replace")
  expect tab.is_visible("Wickerford")
  open_file(tab, tab.downloads()[0].text())
  tab.click("Replace")
  expect tab.texts(css("main")) == before
  tab.click("Undo")
  expect tab.is_visible("Wickerford")
}

test "a file that isn't a sound town is refused" {
  tab = open_hamlet()
  tab.click("Download")
  saved = tab.downloads()[0].text()
  open_file(
    tab,
    each("", "[1]", `{"name": "some-package"}`, saved.replace(`"place": 3`, `"place": 99`)),
  )
  expect tab.has_text(css(".toast"), "That file wasn't opened.") and tab.is_disabled("Undo")
}

test "a file that's over 1 MB is refused" {
  tab = open_hamlet()
  tab.click("Download")
  open_file(tab, tab.downloads()[0].text().pad_end(1_000_001))
  expect tab.has_text(css(".toast"), "It's over 1 MB.") and tab.is_disabled("Undo")
}

test "Undo takes back the last 200 changes, until a reload" {
  set_time_limit(120s)
  tab = open_town(hamlet_with([block(ann, "0-1", :work, bakery)]))
  tab.focus(block_at("00:00–01:00"))
  for _ in 0..201 { tab.press("right") }
  for _ in 0..200 { tab.click("Undo") }
  expect lane(tab) == ["Work at Bakery, 00:15–01:15"] and tab.is_disabled("Undo")
  tab.click("Redo")
  tab.reload()
  expect lane(tab) == ["Work at Bakery, 00:30–01:30"]
  expect tab.is_disabled("Undo") and tab.is_disabled("Redo")
}

test "an empty town says what to add, and can be built up" {
  tab = open_hamlet()
  choose(tab, "Start an empty town")
  tab.click("Cancel")
  expect tab.count(css(".person")) == 3
  choose(tab, "Start an empty town")
  tab.click("Replace")
  expect tab.is_visible("Add a person, to give them a day.")
    and tab.is_visible("1 combination checked")
  tab.click("Add a person")
  tab.click("Add a block to Usual day")
  expect tab.is_visible("Add a place to the map first.")
  tab.click("Add a place")
  tab.click("Add a block to Usual day")
  expect lane(tab) == ["Wander at New place, 12:00–14:00"]
}

test "a saved town that can't be read is owned up to" {
  tab = open_blank_tab()
  tab.store(:local, "town", "\{")
  tab.visit("/")
  expect tab.has_text(css(".alert"), "couldn't be read") and tab.is_visible("Wickerford")
}

test "opening a file doesn't replace the saved town unasked" {
  tab = open_hamlet()
  open_file(tab, json.encode(Town("Elsewhere")))
  tab.reload()
  expect tab.is_visible("Hamlet")
}

test "every way to replace the town asks first, and goes by the answer" {
  tab = open_hamlet()
  next = each(Town("New town"), sample.wickerford(), Town("Elsewhere"))
  for answer in ["Cancel", "Replace"] {
    match next.name {
      "New town" => choose(tab, "Start an empty town")
      "Wickerford" => choose(tab, "Open the sample town")
      else => open_file(tab, json.encode(next))
    }

    expect saved_town(tab) == busy_hamlet() and tab.is_visible("Replace Hamlet?")
    tab.click(answer)
  }

  expect saved_town(tab) == next
}

test "a saved town that can't be read can be downloaded, before the sample is changed or after" {
  damaged = json.encode(busy_hamlet()).replace(`"place":3`, `"place":99`)
  tab = open_blank_tab()
  tab.store(:local, "town", damaged)
  tab.visit("/")
  if each(false, true) { tab.click("Add a person") }
  if each(false, true) { tab.reload() }
  choose(tab, "Download the town that couldn't be read")
  expect tab.downloads().map(file => file.text()) == [damaged]
}

test "there's no such download if the town could be read" {
  tab = open_hamlet()
  tab.click(css(".town"))
  expect tab.texts(role(:menuitem))
    == ["Name and scale…", "Start an empty town", "Open the sample town"]
}

// A long name stands in for thousands of blocks, which would be slow to draw.
fn town_of_size(bytes: Int) -> Town {
  var town = busy_hamlet()
  padding = bytes - json.encode(town).size
  town.put_person(Person { ..town.people[2], name: "Cat{".".repeat(padding)}" })
  town
}

test "a town of nearly 1 MB opens again after it's downloaded" {
  tab = open_town(town_of_size(999_500))
  tab.click("Download")
  open_file(tab, tab.downloads()[0].text())
  expect tab.is_visible("Replace Hamlet?")
}

test "at any size, a download opens again or else the page says at once that it won't" {
  set_time_limit(120s)
  bytes = each(990_000, 1_000_000, 1_000_001)
  tab = open_town(town_of_size(bytes))
  tab.click("Download")
  text = tab.downloads()[0].text()
  expect json.try_decode<Town>(text) == town_of_size(bytes)
  expect tab.count(css(".toast"), showing: "too large to open")
    == if bytes > 1_000_000 { 1 } else { 0 }
  open_file(tab, text)
  expect tab.is_visible("Replace Hamlet?") == (bytes <= 1_000_000)
}

test "however a town comes in, each cast has everyone once, in the order that they're first named" {
  (named, cast): (List<Int>, List<Int>) = each(
    ([bob, ann, bob], [bob, ann]),
    ([ann, ann, bob, bob], [ann, bob]),
    ([bob, ann], [bob, ann]),
  )
  var given = busy_hamlet(), expected = busy_hamlet()
  for id in [20, 21] {
    given.put_quest(Quest { ..given.quests[0], id, cast: named })
    expected.put_quest(Quest { ..expected.quests[0], id, cast })
  }

  is_file = each(true, false)
  tab = open_town(if is_file { Town("Empty") } else { given })
  if is_file {
    open_file(tab, json.encode(given))
    tab.click("Replace")
  }

  tab.click("Download")
  expect json.try_decode<Town>(tab.downloads()[0].text()) == expected
}

test "a file that has a misspelled name is refused, and the page says where" {
  tab = open_hamlet()
  (name, part) = each(("is_alone", "quests[0]"), ("hours", "places[1]"))
  open_file(tab, json.encode(busy_hamlet()).replace(name, "typo"))
  expect tab.count(css(".toast"), showing: part) == 1 and not tab.is_visible("Replace Hamlet?")
}

test "a refused file's fault is put in plain words" {
  set_time_limit(120s)
  tab = open_hamlet()
  (from, to, reason) = each(
    (
      `"needs":[]`,
      `"needs":[99]`,
      "The quest “The bribe” needs a condition that isn't in the town",
    ),
    (
      `"start":180`,
      `"start":181`,
      "Two of Odile's usual blocks overlap: 03:01–11:01 and 11:00–14:00.",
    ),
  )
  open_file(tab, json.encode(sample.wickerford()).replace(from, to))
  expect tab.has_text(css(".toast"), "That file wasn't opened. {reason}")
  expect saved_town(tab) == busy_hamlet() and not tab.is_visible("Replace Hamlet?")
}
