// Undo, and what a change does in a tab that has missed another's.
import json
import test_tabs { BrowserTab, css, open_tab, role }
import ../pages {
  add_block, block_at, busy_hamlet, click_person, gossip, hold, lane, names, open_file, open_hamlet,
  open_town, point, save_unheard, saved_town, set_activity,
}
import ../rules/fixtures { ann, away, bakery, block, bob, cottage, fair, hamlet_with, inn, rain }
import ../rules/parts { Condition, Person, Place, Quest }
import ../rules/sample

with test_tabs

test "Undo takes back the last 200 changes, until a reload" {
  set_time_limit(120s)
  tab = open_town(hamlet_with([block(ann, "0-1", :work, bakery)]))
  tab.focus(block_at("00:00–01:00"))
  for _ in 0..201 { tab.press("right") }
  for _ in 0..200 { tab.click("Undo") }
  expect lane(tab) == ["Work at Bakery, 00:15–01:15"] and tab.is_disabled("Undo")
  tab.click("Redo")
  tab.reload()
  expect lane(tab) == ["Work at Bakery, 00:30–01:30"]
  expect tab.is_disabled("Undo") and tab.is_disabled("Redo")
}

test "a tab that's behind doesn't put its new person in place of another tab's" {
  tab = open_hamlet()
  var theirs = busy_hamlet()
  theirs.put_person(Person { id: theirs.new_id(), name: "Dee", hue: 0 })
  save_unheard(tab, theirs)
  tab.click("Add a person")
  expect names(tab).has("Dee")
}

// Every part of it differs from the hamlet's, and it has one more of each under the next id.
fn reworked() -> Town {
  var theirs = busy_hamlet()
  id = theirs.new_id()
  theirs.put_person(Person { id, name: "Dee", hue: 0 })
  theirs.put_place(Place { ..theirs.places[0], id, name: "Mill" })
  theirs.put_condition(Condition { id, name: "War", kind: :story })
  theirs.put_quest(Quest { ..theirs.quests[0], id, name: "Duel" })
  for person in copy theirs.people { theirs.put_person(Person { ..person, hue: 7 }) }
  for place in copy theirs.places { theirs.put_place(Place { ..place, kind: :tower }) }
  for quest in copy theirs.quests { theirs.put_quest(Quest { ..quest, minutes: 99 }) }
  for it in copy theirs.conditions { theirs.put_condition(Condition { ..it, name: "{it.name}!" }) }
  theirs
}

const edits: List<List<Text>> = [
  ["Add a person"],
  ["Add a place"],
  ["Add a shop"],
  ["Add a quest"],
  ["Add a block to Usual day"],
  ["Edit the conditions", "Add a condition"],
  ["Edit the conditions", "Delete Rain"],
  ["Gossip", "Alone, with nobody else there"],
  ["Edit the conditions", "Add the rule"],
  ["Bakery on the map", "Closed in Rain"],
  ["Gossip", "Delete"],
  ["Inn on the map", "A shop, with opening hours"],
]

test "nothing is changed on the strength of a town that's out of date, until it has been seen" {
  set_time_limit(120s)
  tab = open_hamlet()
  save_unheard(tab, reworked())
  for label in edits[each(0..edits.size)] { tab.click(label) }
  expect saved_town(tab) == reworked()
  expect tab.count(css(".toast")) == 1 and tab.has_text(css(".toast"), "another tab")
  expect tab.count(css(".person")) == 4
}

test "a tab that's behind catches up before a new block is changed or deleted, and adds no step" {
  set_time_limit(120s)
  tab = open_tab("/")
  chosen = css(".editor [aria-pressed=true]")
  click_person(tab, sample.bram)
  tab.click("Add a block to Usual day")
  var theirs = sample.wickerford()
  theirs.rename("Elsewhere")
  save_unheard(tab, theirs)
  (button, then): (Text, List<Text>) = each(("Away", ["Away"]), ("Delete", []))
  tab.click(role(:button, button))
  expect tab.has_text(
    css(".toast"),
    "The town was changed in another tab. Check it, and try again.",
  )
  expect tab.is_visible("Elsewhere") and tab.texts(chosen) == ["Wander"]
  tab.click(role(:button, button))
  expect tab.texts(chosen) == then and tab.is_disabled("Undo")
}

// Whatever leaves the town as it was adds no step to undo, and keeps all that can be redone.

test "choosing what a block already has keeps all that can be redone" {
  set_time_limit(120s)
  tab = open_tab("/")
  for _ in 0..3 { tab.click("Add a quest") }
  for _ in 0..3 { tab.click("Undo") }
  tab.click(block_at("17:00–23:30"))
  set_activity(tab, "Work")
  tab.click("Set times")
  expect tab.is_disabled("Undo")
  for quests in 5..=7 {
    tab.click("Redo")
    expect tab.count(css(".quest")) == quests
  }
}

// Ann's usual day is full. Bob's block is last, so that none of hers can be put back where it was.
fn blocks() -> List<Block> {
  [
    block(ann, "22-8", :sleep, cottage), block(ann, "8-8:15", :wander, inn),
    block(ann, "8:15-16", :work, bakery), away(ann, "16-22"), block(bob, "0-0", :work, inn),
  ]
}

// Neither the order of its blocks nor that of a setting's conditions shows anywhere.
fn hamlet(laid: [Block], conditions: List<Id>) -> Town {
  var built = fixtures.hamlet_with(laid)
  built.put_place(Place { ..built.places[1], closed_in: conditions })
  built.put_quest(Quest { id: gossip, name: "Gossip", cast: [ann], minutes: 5, needs: conditions })
  built.put_quest(Quest { id: 21, name: "Duel", cast: [bob], minutes: 5, rules_out: conditions })
  built
}

fn open_with_a_step_to_redo() -> BrowserTab {
  tab = open_town(hamlet(blocks(), [rain, fair]))
  for label in ["Add a quest", "Undo"] { tab.click(label) }
  tab
}

fn expect_no_step(tab: BrowserTab) {
  expect tab.is_disabled("Undo") and saved_town(tab) == hamlet(blocks(), [rain, fair])
  tab.click("Redo")
  expect tab.count(css(".quest")) == 3
}

test "any block can be given the activity, the place and the times that it has" {
  set_time_limit(120s)
  tab = open_with_a_step_to_redo()
  for own in blocks()[..4] {
    tab.press_in(block_at(own.span.text()), "enter")
    set_activity(tab, own.activity.label)
    if own.place is not none { tab.type("Place", tab.value("Place")) }
    tab.click("Set times")
  }

  expect_no_step(tab)
}

test "a block can be dragged away and back, or be too short for the keys to shorten" {
  set_time_limit(120s)
  tab = open_with_a_step_to_redo()
  tab.press_in(block_at("08:00–08:15"), "shift+left")
  hold(tab, 12.0, 14.0)
  point(tab, 12.0)
  tab.pointer_up()
  expect_no_step(tab)
}

// The clicks that lead to some fields, and what those already hold.
const forms: List<(List<Text>, List<(Text, Text)>)> = [
  (["Gossip"], [("Name", "Gossip "), ("Minutes needed", "05"), ("Rain, for this quest", "Needed")]),
  (["Duel"], [("Rain, for this quest", "Ruled out"), ("Longest acceptable wait", " ")]),
  (["Bakery on the map"], [("Name", " Bakery"), ("From", "8"), ("Until", "1600")]),
  (["Town: Hamlet", "Name and scale…"], [("Minutes to walk across the map", "040")]),
]

test "any field can be given what it holds" {
  set_time_limit(120s)
  tab = open_with_a_step_to_redo()
  (clicks, fields) = forms[each(0..forms.size)]
  for label in clicks { tab.click(label) }
  for (field, text) in fields {
    tab.type(field, text)
    tab.press("enter")
  }

  tab.press("escape")
  expect_no_step(tab)
}

test "a new block can be laid over its twin" {
  set_time_limit(120s)
  tab = open_with_a_step_to_redo()
  add_block(tab, "Usual day", "Away", "16", "22")
  expect_no_step(tab)
}

test "the same town can be opened from a file that lists things in another order" {
  set_time_limit(120s)
  tab = open_with_a_step_to_redo()
  same = each(hamlet(blocks().reversed(), [rain, fair]), hamlet(blocks(), [fair, rain]))
  open_file(tab, json.encode(same))
  tab.click("Replace")
  expect_no_step(tab)
}
