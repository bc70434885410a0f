import test_tabs { css, open_tab }
import ../pages {
  block_at, busy_hamlet, names, open_hamlet, save_unheard, saved_town, set_activity,
}
import ../rules/parts { Condition, Person, Place, Quest }

with test_tabs

test "a tab that's behind doesn't put its new person in place of another tab's" {
  tab = open_hamlet()
  var theirs = busy_hamlet()
  theirs.put_person(Person { id: theirs.new_id(), name: "Dee", hue: 0 })
  save_unheard(tab, theirs)
  tab.click("Add a person")
  expect names(tab).has("Dee")
}

// Every part of it differs from the hamlet's, and it has one more of each under the next id.
fn reworked() -> Town {
  var theirs = busy_hamlet()
  id = theirs.new_id()
  theirs.put_person(Person { id, name: "Dee", hue: 0 })
  theirs.put_place(Place { ..theirs.places[0], id, name: "Mill" })
  theirs.put_condition(Condition { id, name: "War", kind: :story })
  theirs.put_quest(Quest { ..theirs.quests[0], id, name: "Duel" })
  for person in copy theirs.people { theirs.put_person(Person { ..person, hue: 7 }) }
  for place in copy theirs.places { theirs.put_place(Place { ..place, kind: :tower }) }
  for quest in copy theirs.quests { theirs.put_quest(Quest { ..quest, minutes: 99 }) }
  for it in copy theirs.conditions { theirs.put_condition(Condition { ..it, name: "{it.name}!" }) }
  theirs
}

const edits: List<List<Text>> = [
  ["Add a person"],
  ["Add a place"],
  ["Add a shop"],
  ["Add a quest"],
  ["Add a block to Usual day"],
  ["Edit the conditions", "Add a condition"],
  ["Edit the conditions", "Delete Rain"],
  ["Gossip", "Alone, with nobody else there"],
  ["Edit the conditions", "Add the rule"],
  ["Bakery on the map", "Closed in Rain"],
  ["Gossip", "Delete"],
  ["Inn on the map", "A shop, with opening hours"],
]

test "nothing is changed on the strength of a town that's out of date, until it has been seen" {
  set_time_limit(120s)
  tab = open_hamlet()
  save_unheard(tab, reworked())
  for label in edits[each(0..edits.size)] { tab.click(label) }
  expect saved_town(tab) == reworked()
  expect tab.count(css(".toast")) == 1 and tab.has_text(css(".toast"), "another tab")
  expect tab.count(css(".person")) == 4
}

test "the browser asks before changes that it couldn't save are left, and only then" {
  tab = open_hamlet()
  tab.set_storage_full(true)
  tab.click("Add a person")
  tab.set_storage_full(false)
  tab.click("Add a person")
  tab.reload()
  expect tab.count(css(".person")) == 5 and tab.browser_messages().is_empty()
  tab.set_storage_full(true)
  tab.click("Add a person")
  tab.click("Dismiss")
  tab.reload()
  expect tab.browser_messages() == ["Leave site?"]
}

test "choosing what a block already has keeps all that can be redone" {
  set_time_limit(120s)
  tab = open_tab("/")
  for _ in 0..3 { tab.click("Add a quest") }
  for _ in 0..3 { tab.click("Undo") }
  tab.click(block_at("17:00–23:30"))
  set_activity(tab, "Work")
  tab.click("Set times")
  expect tab.is_disabled("Undo")
  for quests in 5..=7 {
    tab.click("Redo")
    expect tab.count(css(".quest")) == quests
  }
}
