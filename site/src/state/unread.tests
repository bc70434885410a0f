// Getting back a saved town that couldn't be read.
import json
import test_tabs { BrowserTab, css, open_blank_tab }
import ../rules/sample

with test_tabs

// The sample, as a later version of the page might save it.
fn unreadable(name: Str) -> Text {
  var town = sample.wickerford()
  town.rename(name)
  json.encode(town)
    .replace(`150},"activity":"wander","place":8`, `150},"activity":"patrol","place":8`)
}

fn download(tab: BrowserTab) -> Text {
  tab.click(css(".town"))
  tab.click("Download the town that couldn't be read")
  tab.downloads().last()?.text() else panic("nothing was downloaded")
}

test "the download is the latest town that couldn't be read, after an edit and a reload too" {
  set_time_limit(120s)
  tab = open_blank_tab()
  for name in ["First", "Second", "Third"] {
    tab.store(:local, "town", unreadable(name))
    tab.visit("/")
    expect download(tab) == unreadable(name)
    tab.click("Add a person")
    expect download(tab) == unreadable(name)
    tab.reload()
    expect download(tab) == unreadable(name)
  }
}
