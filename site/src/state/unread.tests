// Getting back a saved town that couldn't be read.
import json
import random
import test_tabs { BrowserTab, css, open_blank_tab }
import ../rules/sample

with test_tabs

// The sample, as a later version of the page might save it.
fn unreadable(name: Str) -> Text {
  var town = sample.wickerford()
  town.rename(name)
  json.encode(town)
    .replace(`150},"activity":"wander","place":8`, `150},"activity":"patrol","place":8`)
}

fn download(tab: BrowserTab) -> Text {
  tab.click(css(".town"))
  tab.click("Download the town that couldn't be read")
  tab.downloads().last()?.text() else panic("nothing was downloaded")
}

test "the download is the latest town that couldn't be read, after an edit and a reload too" {
  set_time_limit(120s)
  tab = open_blank_tab()
  for name in ["First", "Second", "Third"] {
    tab.store(:local, "town", unreadable(name))
    tab.visit("/")
    expect download(tab) == unreadable(name)
    tab.click("Add a person")
    expect download(tab) == unreadable(name)
    tab.reload()
    expect download(tab) == unreadable(name)
  }
}

type Step = reload | change | failed_change

test "however many towns couldn't be read, even one twice, the download is always the latest" {
  set_time_limit(5m)
  var rng = random.new(each(0..2))
  tab = open_blank_tab()
  tab.visit("/")

  // There are more than nine, so that their numbers don't sort as text does.
  for number in List.filled_by(11, it => it) + List.filled_by(4, _ => rng.below(11)) {
    latest = "Town {number}"
    tab.store(:local, "town", latest)
    expect download(tab) == latest
    for step in rng.sample(Step.all, rng.below(3)) + [Step.change] {
      tab.set_storage_full(step == :failed_change)
      if step == :reload { tab.reload() } else { tab.click("Add a quest") }
      expect download(tab) == latest
    }
  }
}

test "it's the latest in a tab that has slept through another's setting it aside" {
  tab = open_blank_tab()
  tab.store(:local, "town.unread", "First")
  tab.store(:local, "town", "Second")
  tab.visit("/")
  tab.store(:local, "town.unread.2", "Second", is_heard: false)
  tab.store(:local, "town", json.encode(sample.wickerford()), is_heard: false)
  expect download(tab) == "Second"
}
