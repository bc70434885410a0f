// A save that fails, and getting back a saved town that couldn't be read.
import json
import random
import test_tabs { BrowserTab, css, open_blank_tab, role, wait }
import ../pages { busy_hamlet, choose, open_hamlet }
import ../rules/sample

with test_tabs

test "changes that the browser can't save stay on the page, to be downloaded" {
  tab = open_hamlet()
  tab.set_storage_full(true)
  for _ in 0..2 { tab.click("Add a person") }
  tab.click("Download")
  expect tab.count(css(".person")) == 5 and tab.downloads()[0].text().contains("Newcomer 2")
}

test "the browser asks before changes that it couldn't save are left, and only then" {
  tab = open_hamlet()
  tab.set_storage_full(true)
  tab.click("Add a person")
  tab.set_storage_full(false)
  tab.click("Add a person")
  tab.reload()
  expect tab.count(css(".person")) == 5 and tab.browser_messages().is_empty()
  tab.set_storage_full(true)
  tab.click("Add a person")
  tab.click("Dismiss")
  tab.reload()
  expect tab.browser_messages() == ["Leave site?"]
}

test "a saved town that can't be read is owned up to" {
  tab = open_blank_tab()
  tab.store(:local, "town", "\{")
  tab.visit("/")
  expect tab.has_text(css(".alert"), "couldn't be read") and tab.is_visible("Wickerford")
}

test "a saved town that can't be read can be downloaded, before the sample is changed or after" {
  damaged = json.encode(busy_hamlet()).replace(`"place":3`, `"place":99`)
  tab = open_blank_tab()
  tab.store(:local, "town", damaged)
  tab.visit("/")
  if each(false, true) { tab.click("Add a person") }
  if each(false, true) { tab.reload() }
  choose(tab, "Download the town that couldn't be read")
  expect tab.downloads().map(file => file.text()) == [damaged]
}

test "there's no such download if the town could be read" {
  tab = open_hamlet()
  tab.click(css(".town"))
  expect tab.texts(role(:menuitem))
    == ["Name and scale…", "Start an empty town", "Open the sample town"]
}

// The sample, as a later version of the page might save it.
fn unreadable(name: Str) -> Text {
  var later = sample.wickerford()
  later.rename(name)
  json.encode(later)
    .replace(`150},"activity":"wander","place":8`, `150},"activity":"patrol","place":8`)
}

fn download(tab: BrowserTab) -> Text {
  // The browser drops a page's downloads after ten in quick succession.
  wait(2s)
  earlier = tab.downloads().size
  choose(tab, "Download the town that couldn't be read")
  tab.downloads().get(earlier)?.text() else panic("nothing was downloaded")
}

test "the download is the latest town that couldn't be read, after an edit and a reload too" {
  set_time_limit(120s)
  tab = open_blank_tab()
  for name in ["First", "Second", "Third"] {
    tab.store(:local, "town", unreadable(name))
    tab.visit("/")
    expect download(tab) == unreadable(name)
    tab.click("Add a person")
    expect download(tab) == unreadable(name)
    tab.reload()
    expect download(tab) == unreadable(name)
  }
}

type Step = reload | change | failed_change

test "however many towns couldn't be read, even one twice, the download is always the latest" {
  set_time_limit(5m)
  var rng = random.new(each(0..2))
  tab = open_blank_tab()
  tab.visit("/")

  // There are more than nine, so that their numbers don't sort as text does.
  for number in List.filled_by(11, it => it) + List.filled_by(4, _ => rng.below(11)) {
    latest = "Town {number}"
    tab.store(:local, "town", latest)
    expect download(tab) == latest
    for step in rng.sample(Step.all, rng.below(3)) + [Step.change] {
      tab.set_storage_full(step == :failed_change)
      if step == :reload { tab.reload() } else { tab.click("Add a quest") }
      expect download(tab) == latest
    }
  }
}

test "it's the latest in a tab that has slept through another's setting it aside" {
  tab = open_blank_tab()
  tab.store(:local, "town.unread", "First")
  tab.store(:local, "town", "Second")
  tab.visit("/")
  tab.store(:local, "town.unread.2", "Second", is_heard: false)
  tab.store(:local, "town", json.encode(sample.wickerford()), is_heard: false)
  expect download(tab) == "Second"
}

test "it's the latest of those that an older version of the page kept, and none is lost" {
  tab = open_blank_tab()
  keys: List<Text> = ["town.unread", "town.unread.2", "town.unread.3"]
  tab.store(:local, keys[0], "First")
  tab.store(:local, keys[1], "Second")
  tab.visit("/")
  expect download(tab) == "Second"
  tab.store(:local, "town", "Third")
  tab.click("Add a quest")
  expect keys.filter_map(key => tab.stored(:local, key)) == ["First", "Second", "Third"]
  expect tab.stored(:local, "town.unread.4") is none
}

test "a town that comes back is the latest, even if the first save over it fails" {
  tab = open_blank_tab()
  tab.store(:local, "town.unread", "First")
  tab.store(:local, "town.unread.2", "Second")
  tab.store(:local, "town", "First")
  tab.visit("/")
  tab.set_storage_full(true)
  tab.click("Add a quest")
  tab.set_storage_full(false)
  tab.click(each("Add a quest", "Undo"))
  expect tab.stored(:local, "town") != "First" and download(tab) == "First"
}
