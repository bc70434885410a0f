import test_tabs { BrowserTab, css, open_tab }
import ../pages { busy_hamlet, drag_by_finger, open_hamlet, saved_town }

with test_tabs

// Every field that's saved without a button, and the clicks that lead to it.
const fields: List<(List<Text>, Text)> = [
  (["Add a person"], "Name"),
  (["Inn on the map"], "Name"),
  (["Gossip"], "Name"),
  (["Gossip"], "Minutes needed"),
  (["Gossip"], "Longest acceptable wait"),
  (["Edit the conditions"], "Name of Rain"),
  (["Town: Hamlet", "Name and scale…"], "The town's name"),
  (["Town: Hamlet", "Name and scale…"], "Minutes to walk across the map"),
]

fn type_in(index: Int) -> BrowserTab {
  tab = open_hamlet()
  (clicks, field) = fields[index]
  for label in clicks { tab.click(label) }
  tab.type(field, "597")
  tab
}

fn has_saved_it(tab: BrowserTab) -> Bool { (tab.stored(:local, "town") else "").contains("597") }

test "whatever is typed is saved by Escape, by a reload and by leaving the tab" {
  set_time_limit(5m)
  tab = type_in(each(0..fields.size))
  expect not has_saved_it(tab)
  match each("escape", "reload", "hide") {
    "escape" => tab.press("escape")
    "reload" => tab.reload()
    else => tab.hide()
  }

  expect has_saved_it(tab)
}

test "whatever is typed in a panel is saved when a finger's drag brings up another" {
  set_time_limit(120s)
  tab = type_in(each(0..5))
  drag_by_finger(tab, 0.75, 3.75)
  expect tab.has_text(css(".editor h2"), "usual day") and has_saved_it(tab)
}

test "a field that's been saved doesn't undo another tab's later change to it" {
  tab = type_in(2)
  tab.hide()
  other = open_tab("/")
  other.click("597")
  other.type("Name", "Rumor")
  other.press("enter")
  tab.show()
  tab.press("escape")
  expect saved_town(tab)?.quests[0].name == "Rumor"
}

test "leaving a field that holds nothing to save changes nothing" {
  tab = open_hamlet()
  tab.click("Gossip")
  (field, text) = each(("Name", " "), ("Minutes needed", "2000"), ("Cast", "C"))
  tab.type(field, text)
  tab.reload()
  expect saved_town(tab) == busy_hamlet()
}
