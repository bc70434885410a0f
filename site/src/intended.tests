// The designer's settings, tried on the sample town.
import test_tabs { BrowserTab, css, open_blank_tab, open_tab }
import ./pages {
  add_rule, bars, day_of, limit_wait, open_file, problems, sample_problems, saved_town, set_aside,
  set_time, toggle,
}
import ./rules/sample

with test_tabs

test "with the fair never with a curfew, the bribe is a problem on one day" {
  set_time_limit(120s)
  tab = open_tab("/")
  add_rule(tab, "Harvest fair", "never with", "Curfew")
  expect tab.is_visible("6 can happen")
  expect problems(tab, about: "The bribe") == [
    "“The bribe” is impossible | They never meet | On every day with Rain and Curfew | Rain + Curfew",
  ]
  expect set_aside(tab, about: "The bribe") == [
    "“The bribe” is impossible | Whenever they meet awake, someone else is there | On a day that can't happen | Rain + Harvest fair + Curfew",
  ]
  expect problems(tab, about: "Sweethearts") == [
    "“Sweethearts” is impossible | The best chance lasts 29 min, and it needs 30 min | On every day with Harvest fair, but not Rain | Harvest fair",
  ]
  expect tab.texts(css("#quest-{sample.bribe} .badge")) == ["1"]
  tab.click("Every combination")
  expect tab.texts(
    css("#report-{sample.bribe} tbody tr:has(.mark):has(strong) :is(.link, .mark, strong)")
  ) == ["Rain + Harvest fair + Curfew", "Can't happen", "Impossible"]
  add_rule(tab, "Curfew", "never with", "Harvest fair")
  expect tab.has_text(css(".toast"), "That repeats the rule “Harvest fair never with Curfew”.")
}

test "with Sweethearts needing rain, its dry days are set aside" {
  set_time_limit(120s)
  tab = open_tab("/")
  tab.click("Sweethearts")
  expect tab.value("Rain, for this quest") == "neither"
  tab.type("Rain, for this quest", "Needed")
  expect problems(tab, about: "Sweethearts").is_empty()
  expect set_aside(tab) == [
    "“Sweethearts” is impossible | The best chance lasts 29 min, and it needs 30 min | The quest isn't on offer | Harvest fair, Harvest fair + Curfew",
  ]
  expect bars(tab, "#quest-{sample.sweethearts} .strip").has("Possible 17:31–19:00")
  expect tab.texts(css("#quest-{sample.sweethearts} .figure > *")) == ["23 h", "Not on offer"]
  set_time(tab, "18")
  expect tab.texts(css(".ready")) == ["No encounter can start now."]
  toggle(tab, "Rain")
  expect tab.texts(css(".ready")) == ["Can start now: Sweethearts"]
  tab.type("Rain, for this quest", "Ruled out")
  expect tab.texts(css(".ready")) == ["No encounter can start now."]
  expect problems(tab, about: "Sweethearts").size == 1 and set_aside(tab).is_empty()
}

test "rules can leave no day for a curfew, or for a quest that needs one" {
  set_time_limit(120s)
  tab = open_tab("/")
  add_rule(tab, "Curfew", "only with", "Harvest fair")
  add_rule(tab, "Harvest fair", "only with", "Rain")
  add_rule(tab, "Curfew", "never with", "Rain")
  expect tab.is_visible("3 can happen")
  expect problems(tab, about: "never")
    == ["Curfew can never happen | Every day with it breaks a rule"]
  tab.click("Loaded dice")
  tab.type("Curfew, for this quest", "Needed")
  expect problems(tab, about: "never")[1..]
    == ["“Loaded dice” is never on offer | Every day that would offer it breaks a rule"]
  toggle(tab, "Harvest fair")
  expect tab.texts(css(".broken-rule"))
    == ["This day can't happen, since Harvest fair comes only with Rain."]
  expect day_of(tab, sample.marta).has("Work at Square, 11:15–18:00")
  tab.click("Edit the conditions")
  tab.click("Delete Curfew")
  expect tab.has_text(
    css(".toast"),
    "That's named by the rule “Curfew only with Harvest fair”, the rule “Curfew never with Rain” and the quest “Loaded dice”.",
  )
}

test "the bakery's gap is set aside when it's closed, unless the day can't happen anyway" {
  set_time_limit(120s)
  tab = open_tab("/")
  tab.click("Bakery")
  tab.click("Closed in Harvest fair")
  add_rule(tab, "Harvest fair", "never with", "Curfew")
  expect problems(tab, about: "Bakery").is_empty()
  expect set_aside(tab, about: "Bakery") == [
    "Bakery is unstaffed | 11:00–14:00 | On a day that can't happen | Harvest fair + Curfew, Rain + Harvest fair + Curfew",
    "Bakery is unstaffed | 11:00–14:00 | The shop is closed | Harvest fair, Rain + Harvest fair",
  ]
  expect problems(tab, about: "Smithy")
    == ["Smithy is unstaffed | 09:00–09:25 | Whatever the conditions"]
  expect set_aside(tab, about: "Smithy") == [
    "Smithy is unstaffed | 09:00–09:25 | On a day that can't happen | Harvest fair + Curfew, Rain + Harvest fair + Curfew",
  ]
}

test "the tavern stays closed in a curfew that's renamed and moved, and its quest carries on" {
  set_time_limit(120s)
  tab = open_tab("/")
  tab.click("Tavern")
  tab.click("Closed in Curfew")
  toggle(tab, "Curfew")
  expect bars(tab, "#quest-{sample.loaded_dice} .strip").has("Possible 19:43–21:00")
  before = saved_town(tab)
  tab.click("Edit the conditions")
  tab.click("Delete Curfew")
  expect tab.has_text(css(".toast"), "That's named by the shop “Tavern”.")
  expect saved_town(tab) == before
  tab.type("Name of Curfew", "Lockdown")
  tab.focus(css("dialog li:last-child button:not(.danger)"))
  for key in ["space", "up", "up", "space"] { tab.press(key) }
  tab.reload()
  tab.click("Tavern")
  toggles = tab.texts(css(".toggle"))
  expect toggles == ["Lockdown", "Rain", "Harvest fair"]
  expect toggles.map(name => tab.is_checked("Closed in {name}")) == [true, false, false]
  for label in ["Closed in Lockdown", "Edit the conditions", "Delete Lockdown"] { tab.click(label) }
  expect tab.texts(css(".toggle")) == ["Rain", "Harvest fair"]
}

test "the bribe's long waits are one entry, which has no equal wait and no impossible day" {
  set_time_limit(120s)
  tab = open_tab("/")
  tab.click("The bribe")
  limit_wait(tab, "22 h 7 min")
  expect problems(tab, about: "wait") == [
    "“The bribe” has too long a wait | The worst is 23 h 9 min, and the limit is 22 h 7 min | On every day with Curfew, but not Rain | Curfew, Harvest fair + Curfew",
  ]
  limit_wait(tab, "22 h 6 min")
  expect problems(tab, about: "wait") == [
    "“The bribe” has too long a wait | The worst is 23 h 9 min, and the limit is 22 h 6 min | Rain, Rain + Harvest fair, Curfew, Harvest fair + Curfew",
  ]
  limit_wait(tab, "22 h 7 min")
  tab.type("Curfew, for this quest", "Ruled out")
  expect problems(tab, about: "The bribe").is_empty()
  expect set_aside(tab) == [
    "“The bribe” is impossible | They never meet | The quest isn't on offer | Rain + Curfew",
    "“The bribe” is impossible | Whenever they meet awake, someone else is there | The quest isn't on offer | Rain + Harvest fair + Curfew",
    "“The bribe” has too long a wait | The worst is 23 h 9 min, and the limit is 22 h 7 min | The quest isn't on offer | Curfew, Harvest fair + Curfew",
  ]
}

test "each entry of long waits has the worst of its own days" {
  set_time_limit(120s)
  tab = open_tab("/")
  add_rule(tab, "Harvest fair", "never with", "Curfew")
  tab.click("The bribe")
  limit_wait(tab, "22 h 6 min")
  tab.type("Curfew, for this quest", "Ruled out")
  expect problems(tab, about: "wait") + set_aside(tab, about: "wait") == [
    "“The bribe” has too long a wait | The worst is 22 h 7 min, and the limit is 22 h 6 min | On every day with Rain, but not Curfew | Rain, Rain + Harvest fair",
    "“The bribe” has too long a wait | The worst is 23 h 8 min, and the limit is 22 h 6 min | On a day that can't happen | Harvest fair + Curfew",
    "“The bribe” has too long a wait | The worst is 23 h 9 min, and the limit is 22 h 6 min | The quest isn't on offer | Curfew",
  ]
}

fn set_one_of_each(tab: BrowserTab) {
  add_rule(tab, "Harvest fair", "never with", "Curfew")
  for label in ["Bakery", "Closed in Harvest fair", "Sweethearts"] { tab.click(label) }
  tab.type("Rain, for this quest", "Needed")
  limit_wait(tab, "23 h")
}

test "the settings go with a download to a fresh browser, and each is one step to undo" {
  set_time_limit(120s)
  tab = open_tab("/")
  set_one_of_each(tab)
  tab.click("Download")
  fresh = open_tab("/", browser: "another")
  expect set_aside(fresh).is_empty()
  open_file(fresh, tab.downloads()[0].text())
  fresh.click("Replace")
  expect saved_town(fresh) == saved_town(tab)
  expect problems(fresh) == problems(tab) and problems(tab).size == 3
  expect set_aside(fresh) == set_aside(tab) and set_aside(tab).size == 7
  for _ in 0..4 { tab.click("Undo") }
  expect saved_town(tab) == sample.wickerford() and tab.is_disabled("Undo")
}

// The sample, as the page wrote it before there were any settings.
const older_town: Str = embed "before_settings.json"

test "an older town opens with the problems that it had, and nothing set aside" {
  set_time_limit(120s)
  is_file = each(true, false)
  tab = open_blank_tab()
  if not is_file { tab.store(:local, "town", older_town) }
  tab.visit("/")
  if is_file {
    tab.click("Add a quest")
    open_file(tab, older_town)
    tab.click("Replace")
  }

  expect saved_town(tab) == sample.wickerford() and tab.count(css(".alert")) == 0
  expect problems(tab) == sample_problems
  expect set_aside(tab).is_empty() and tab.is_visible("8 can happen")
}
