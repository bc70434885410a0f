import json
import test_tabs { BrowserTab, css }
import ../pages { busy_hamlet, open_hamlet, saved_town }
import ../rules/parts { Person }

with test_tabs

// A tab that was frozen in the background doesn't hear what the others save.
fn save_unheard(tab: BrowserTab, theirs: Town) {
  tab.store(:local, "town", json.encode(theirs), is_heard: false)
}

test "a tab that's behind doesn't put its new person in place of another tab's" {
  tab = open_hamlet()
  var theirs = busy_hamlet()
  theirs.put_person(Person { id: theirs.new_id(), name: "Dee", hue: 0 })
  save_unheard(tab, theirs)
  tab.click("Add a person")
  expect tab.texts(css(".person .token + span")).has("Dee")
}
