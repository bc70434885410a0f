import test_tabs { css, open_tab }
import ../pages {
  bars, busy_hamlet, limit_wait, next_id, open_hamlet, open_town, problems, set_aside, set_time,
  toggle,
}
import ../rules/fixtures { ann }
import ../rules/sample

with test_tabs

test "each thing that a new quest asks for changes its answer" {
  tab = open_hamlet()
  tab.click("Add a quest")
  expect tab.texts(css("#quest-{next_id} .strip")) == ["Nobody is in the cast"]
  tab.type("Cast", "an")
  tab.press("enter")
  expect bars(tab, "#quest-{next_id} .strip")[1..]
    == ["Possible 08:10–16:00", "Possible 16:20–02:00"]
  tab.type("Name", "Ambush")
  tab.click("Alone, with nobody else there")
  expect tab.texts(css("#quest-{next_id} button")) == ["Ambush"]
  expect bars(tab, "#quest-{next_id} .strip")[1..] == ["Possible 08:10–16:00"]
  expect tab.texts(css(".quest .badge")) == ["1", "1"]
  tab.type("They must be", "Asleep")
  tab.type("Minutes needed", "60")
  tab.press("enter")
  expect bars(tab, "#quest-{next_id} .strip")
    == ["A player who comes at 07:01 waits until 02:30", "Possible 02:30–08:00"]
  tab.type("Where", "Inn")
  expect tab.texts(css("#quest-{next_id} .strip")) == ["Whenever Ann is at Inn, they're awake"]
  tab.type("Where", "Anywhere")
  expect tab.texts(css("#quest-{next_id} .figure")) == ["19 h 29 min"]
}

test "a length that can't be is turned down" {
  tab = open_hamlet()
  tab.click("Gossip")
  tab.type("Minutes needed", each("0", "1441", "soon", ""))
  tab.press("enter")
  expect tab.is_disabled("Undo") and tab.texts(css(".quest .figure")) == ["14 h 49 min"]
}

test "a quest's problems and its report go with it" {
  tab = open_hamlet()
  tab.click("Gossip")
  tab.click("Every combination")
  tab.click("Delete")
  expect tab.texts(css(".problems h3")) == ["Bakery is unstaffed"]
  expect tab.texts(css(".report h2")) == ["Bakery"]
}

test "someone whom a saved cast names twice is in it once" {
  var town = busy_hamlet()
  town.put_quest(Quest { ..town.quests[0], cast: [ann, ann] })
  tab = open_town(town)
  tab.click("Gossip")
  expect tab.count(css(".chip")) == 1
}

test "a wait's limit is from 0 to 1,439 minutes, or blank for none" {
  tab = open_hamlet()
  tab.click("Gossip")
  steps: List<(Text, Text, Int)> = [
    ("0", "0 min", 1),
    ("1440", "0 min", 1),
    ("soon", "0 min", 1),
    ("1439", "23 h 59 min", 0),
    ("20:48", "20 h 48 min", 1),
    (" ", "", 0),
  ]
  for step in steps {
    (typed, shown, entries) = step
    limit_wait(tab, typed)
    expect tab.value("Longest acceptable wait") == shown
    expect problems(tab, about: "too long a wait").size == entries
  }

  expect tab.count(css(".toast"), showing: "Write a wait from 0 to 23 h 59 min") > 0
}

test "in a low window the panel scrolls, and doesn't squeeze out its list of windows" {
  tab = open_hamlet()
  tab.resize(1280, 500)
  tab.click("Gossip")
  expect tab.bounding_box(css(".editor")).height <= 350.0
  expect tab.bounding_box(css(".facts")).height > 30.0
}

test "with Sweethearts needing rain, its dry days are set aside" {
  set_time_limit(120s)
  tab = open_tab("/")
  tab.click("Sweethearts")
  expect tab.value("Rain, for this quest") == "neither"
  tab.type("Rain, for this quest", "Needed")
  expect problems(tab, about: "Sweethearts").is_empty()
  expect set_aside(tab) == [
    "“Sweethearts” is impossible | The best chance lasts 29 min, and it needs 30 min | The quest isn't on offer | Harvest fair, Harvest fair + Curfew",
  ]
  expect bars(tab, "#quest-{sample.sweethearts} .strip").has("Possible 17:31–19:00")
  expect tab.texts(css("#quest-{sample.sweethearts} .figure > *")) == ["23 h", "Not on offer"]
  set_time(tab, "18")
  expect tab.texts(css(".ready")) == ["No encounter can start now."]
  toggle(tab, "Rain")
  expect tab.texts(css(".ready")) == ["Can start now: Sweethearts"]
  tab.type("Rain, for this quest", "Ruled out")
  expect tab.texts(css(".ready")) == ["No encounter can start now."]
  expect problems(tab, about: "Sweethearts").size == 1 and set_aside(tab).is_empty()
}
