import test_tabs { css, open_tab }
import ../pages {
  add_rule, busy_hamlet, gossip, limit_wait, open_hamlet, open_sample_with, open_town, problems,
  set_aside, walks,
}
import ../rules/fixtures { ann, away, bakery, block, bob, cat, cottage, fair, hamlet_with, rain }
import ../rules/sample

with test_tabs

test "an impossible encounter is reported with its combination, which a click shows" {
  tab = open_hamlet()
  expect tab.texts(css(".problems h3")) == ["“Gossip” is impossible", "Bakery is unstaffed"]
  expect tab.texts(css(".problems li p"))
    == ["Whenever they meet awake, someone else is there", "08:00–08:10"]
  expect tab.texts(css(".problems .grave button")) == ["Rain + Fair"]
  expect tab.texts(css(".problems li:not(.grave) button")) == ["Ordinary day", "Rain"]
  expect tab.texts(css(".problems li small"))
    == ["On every day with Rain and Fair", "On every day without Fair"]
  tab.click("Rain + Fair")
  expect tab.texts(css(".toggle[aria-pressed=true]")) == ["Rain", "Fair"]
  expect tab.texts(css(".quest .figure")) == ["Impossible"]
}

test "a block that's never reached is reported once, if that's so under every combination" {
  var town = busy_hamlet()
  town.paint(block(bob, "5-5:15", :wander, cottage))
  tab = open_town(town)
  expect tab.texts(css(".problems li:last-child > div > *")) == [
    "Bob misses a block",
    "They're on the road for all of 05:00–05:15",
    "Whatever the conditions",
  ]
}

test "a flaw that either of two conditions causes is listed, and not summed up" {
  tab = open_town(hamlet_with([
    block(ann, "0-0", :work, bakery),
    block(ann, "9-10", :sleep, bakery, when: rain),
    block(ann, "9-10", :sleep, bakery, when: fair),
  ]))
  expect tab.texts(css(".problems button")) == ["Rain", "Fair", "Rain + Fair"]
  expect tab.count(css(".problems li small")) == 0
}

test "a quest that fails for two reasons has each listed with its own combinations" {
  var town = busy_hamlet()
  town.put_quest(Quest { ..town.quests[0], cast: [ann, cat], minutes: 600 })
  tab = open_town(town)

  // At the fair they're both at the bakery from 08:10, until 16:00 unless it rains.
  expect tab.texts(css(".grave p"))
    == ["Cat is out of town", "The best chance lasts 7 h 50 min, and it needs 10 h"]
  expect tab.texts(css(".grave small"))
    == ["On every day without Fair", "On every day with Fair, but not Rain"]
  expect tab.texts(css(".grave:nth-child(1) button")) == ["Ordinary day", "Rain"]
  expect tab.texts(css(".grave:nth-child(2) button")) == ["Fair"]
  expect tab.texts(css(".quest .badge")) == ["3"]
  tab.click("Every combination")
  expect tab.texts(css("#report-{gossip} .badge")) == ["Impossible in 3 of 4"]
}

test "a sound town has no problems" {
  tab = open_town(hamlet_with([block(ann, "0-0", :work, bakery)]))
  expect tab.count(css(".problems li")) == 0 and tab.has_text(css(".problems"), "None.")
}

test "a couple who are up all day, but apart, aren't said to be always asleep" {
  var town = hamlet_with([
    block(ann, "22-6", :sleep, cottage),
    block(bob, "22-6", :sleep, cottage),
    block(ann, "6-22", :work, bakery),
    block(bob, "6-22", :work, fixtures.inn),
  ])
  town.put_quest(Quest { id: gossip, name: "Gossip", cast: [ann, bob], minutes: 30 })
  expect open_town(town).texts(css(".grave p")) == ["Whenever they meet, one of them is asleep"]
}

test "a flaw on a day that can't happen is set aside, in a list that starts folded" {
  tab = open_hamlet()
  expect tab.is_visible("4 can happen") and not tab.is_visible("Set aside")
  add_rule(tab, "Rain", "never with", "Fair")
  expect tab.is_visible("4 combinations checked") and tab.is_visible("3 can happen")
  expect problems(tab, about: "Gossip").is_empty()
  expect tab.is_visible("Set aside") and not tab.is_visible("Rain + Fair")
  expect set_aside(tab) == [
    "“Gossip” is impossible | Whenever they meet awake, someone else is there | On a day that can't happen | Rain + Fair",
  ]
  tab.click("Rain + Fair")
  expect tab.texts(css(".toggle[aria-pressed=true]")) == ["Rain", "Fair"]
}

test "a condition that can never happen is a problem, even if every flaw is set aside" {
  tab = open_town(hamlet_with([
    block(ann, "0-0", :work, bakery),
    block(ann, "9-10", :sleep, bakery, when: rain),
    block(ann, "9-10", :work, bakery, when: fair),
  ]))
  add_rule(tab, "Rain", "only with", "Fair")
  expect tab.texts(css(".problems .success")) == ["None. Every flaw is set aside."]
  add_rule(tab, "Rain", "never with", "Fair")
  expect problems(tab) == ["Rain can never happen | Every day with it breaks a rule"]
  expect tab.count(css(".problems .success")) == 0
}

test "what's left of a walk can make someone miss a block" {
  set_time_limit(120s)
  tab = open_sample_with([
    away(sample.pip, "14:55-15"),
    block(sample.pip, "15:10-20", :work, sample.tavern),
  ])
  expect walks(tab, sample.pip).has("Walk to Tavern, 15:00–15:41")
  [missed] = problems(tab, about: "Pip misses a block") else panic("it isn't listed once")
  expect missed.contains("15:00–15:10") and missed.contains("| On every day without Rain |")
}

test "the bakery's gap is set aside when it's closed, unless the day can't happen anyway" {
  set_time_limit(120s)
  tab = open_tab("/")
  tab.click("Bakery")
  tab.click("Closed in Harvest fair")
  add_rule(tab, "Harvest fair", "never with", "Curfew")
  expect problems(tab, about: "Bakery").is_empty()
  expect set_aside(tab, about: "Bakery") == [
    "Bakery is unstaffed | 11:00–14:00 | On a day that can't happen | Harvest fair + Curfew, Rain + Harvest fair + Curfew",
    "Bakery is unstaffed | 11:00–14:00 | The shop is closed | Harvest fair, Rain + Harvest fair",
  ]
  expect problems(tab, about: "Smithy")
    == ["Smithy is unstaffed | 09:00–09:25 | Whatever the conditions"]
  expect set_aside(tab, about: "Smithy") == [
    "Smithy is unstaffed | 09:00–09:25 | On a day that can't happen | Harvest fair + Curfew, Rain + Harvest fair + Curfew",
  ]
}

test "the bribe's long waits are one entry, which has no equal wait and no impossible day" {
  set_time_limit(120s)
  tab = open_tab("/")
  tab.click("The bribe")
  limit_wait(tab, "22 h 7 min")
  expect problems(tab, about: "wait") == [
    "“The bribe” has too long a wait | The worst is 23 h 9 min, and the limit is 22 h 7 min | On every day with Curfew, but not Rain | Curfew, Harvest fair + Curfew",
  ]
  limit_wait(tab, "22 h 6 min")
  expect problems(tab, about: "wait") == [
    "“The bribe” has too long a wait | The worst is 23 h 9 min, and the limit is 22 h 6 min | Rain, Rain + Harvest fair, Curfew, Harvest fair + Curfew",
  ]
  limit_wait(tab, "22 h 7 min")
  tab.type("Curfew, for this quest", "Ruled out")
  expect problems(tab, about: "The bribe").is_empty()
  expect set_aside(tab) == [
    "“The bribe” is impossible | They never meet | The quest isn't on offer | Rain + Curfew",
    "“The bribe” is impossible | Whenever they meet awake, someone else is there | The quest isn't on offer | Rain + Harvest fair + Curfew",
    "“The bribe” has too long a wait | The worst is 23 h 9 min, and the limit is 22 h 7 min | The quest isn't on offer | Curfew, Harvest fair + Curfew",
  ]
}

test "each entry of long waits has the worst of its own days" {
  set_time_limit(120s)
  tab = open_tab("/")
  add_rule(tab, "Harvest fair", "never with", "Curfew")
  tab.click("The bribe")
  limit_wait(tab, "22 h 6 min")
  tab.type("Curfew, for this quest", "Ruled out")
  expect problems(tab, about: "wait") + set_aside(tab, about: "wait") == [
    "“The bribe” has too long a wait | The worst is 22 h 7 min, and the limit is 22 h 6 min | On every day with Rain, but not Curfew | Rain, Rain + Harvest fair",
    "“The bribe” has too long a wait | The worst is 23 h 8 min, and the limit is 22 h 6 min | On a day that can't happen | Harvest fair + Curfew",
    "“The bribe” has too long a wait | The worst is 23 h 9 min, and the limit is 22 h 6 min | The quest isn't on offer | Curfew",
  ]
}
