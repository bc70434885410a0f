// Whatever leaves the town as it was adds no step to undo, and keeps all that can be redone.
import json
import test_tabs { BrowserTab, css }
import ../pages {
  add_block, block_at, gossip, hold, open_file, open_town, point, saved_town, set_activity,
}
import ../rules/fixtures { ann, away, bakery, block, bob, cottage, fair, inn, rain }
import ../rules/parts { Block, Id, Place, Quest }
import ../rules/town { Town }

with test_tabs

// Ann's usual day is full. Bob's block is last, so that none of hers can be put back where it was.
fn blocks() -> List<Block> {
  [
    block(ann, "22-8", :sleep, cottage), block(ann, "8-8:15", :wander, inn),
    block(ann, "8:15-16", :work, bakery), away(ann, "16-22"), block(bob, "0-0", :work, inn),
  ]
}

// Neither the order of its blocks nor that of a setting's conditions shows anywhere.
fn hamlet(laid: [Block], conditions: List<Id>) -> Town {
  var built = fixtures.hamlet_with(laid)
  built.put_place(Place { ..built.places[1], closed_in: conditions })
  built.put_quest(Quest { id: gossip, name: "Gossip", cast: [ann], minutes: 5, needs: conditions })
  built.put_quest(Quest { id: 21, name: "Duel", cast: [bob], minutes: 5, rules_out: conditions })
  built
}

fn open_with_a_step_to_redo() -> BrowserTab {
  tab = open_town(hamlet(blocks(), [rain, fair]))
  for label in ["Add a quest", "Undo"] { tab.click(label) }
  tab
}

fn expect_no_step(tab: BrowserTab) {
  expect tab.is_disabled("Undo") and saved_town(tab) == hamlet(blocks(), [rain, fair])
  tab.click("Redo")
  expect tab.count(css(".quest")) == 3
}

test "any block can be given the activity, the place and the times that it has" {
  set_time_limit(120s)
  tab = open_with_a_step_to_redo()
  for own in blocks()[..4] {
    tab.press_in(block_at(own.span.text()), "enter")
    set_activity(tab, own.activity.label)
    if own.place is not none { tab.type("Place", tab.value("Place")) }
    tab.click("Set times")
  }

  expect_no_step(tab)
}

test "a block can be dragged away and back, or be too short for the keys to shorten" {
  set_time_limit(120s)
  tab = open_with_a_step_to_redo()
  tab.press_in(block_at("08:00–08:15"), "shift+left")
  hold(tab, 12.0, 14.0)
  point(tab, 12.0)
  tab.pointer_up()
  expect_no_step(tab)
}

// The clicks that lead to some fields, and what those already hold.
const forms: List<(List<Text>, List<(Text, Text)>)> = [
  (["Gossip"], [("Name", "Gossip "), ("Minutes needed", "05"), ("Rain, for this quest", "Needed")]),
  (["Duel"], [("Rain, for this quest", "Ruled out"), ("Longest acceptable wait", " ")]),
  (["Bakery on the map"], [("Name", " Bakery"), ("From", "8"), ("Until", "1600")]),
  (["Town: Hamlet", "Name and scale…"], [("Minutes to walk across the map", "040")]),
]

test "any field can be given what it holds" {
  set_time_limit(120s)
  tab = open_with_a_step_to_redo()
  (clicks, fields) = forms[each(0..forms.size)]
  for label in clicks { tab.click(label) }
  for (field, text) in fields {
    tab.type(field, text)
    tab.press("enter")
  }

  tab.press("escape")
  expect_no_step(tab)
}

test "a new block can be laid over its twin" {
  set_time_limit(120s)
  tab = open_with_a_step_to_redo()
  add_block(tab, "Usual day", "Away", "16", "22")
  expect_no_step(tab)
}

test "the same town can be opened from a file that lists things in another order" {
  set_time_limit(120s)
  tab = open_with_a_step_to_redo()
  same = each(hamlet(blocks().reversed(), [rain, fair]), hamlet(blocks(), [fair, rain]))
  open_file(tab, json.encode(same))
  tab.click("Replace")
  expect_no_step(tab)
}
