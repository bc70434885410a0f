// Adding a block with "+ Block", above all to a lane that's full.
import test_tabs { BrowserTab, css, open_tab, role }
import ./pages { lane, problems, saved_town }

with test_tabs

const bram = 14
const fair = 22

const brams_day: List<Text> = [
  "Work at Smithy, 09:00–17:00",
  "Wander at Orchard, 17:00–19:00",
  "Wander at Tavern, 19:00–23:00",
  "Sleep at Cottages, 23:00–09:00",
]

fn open_bram() -> BrowserTab {
  tab = open_tab("/")
  tab.click(css("#person-{bram} button"))
  tab
}

fn begin_time_away(tab: BrowserTab) {
  tab.click("Add a block to Usual day")
  tab.click(role(:button, "Away"))
}

fn is_untouched(tab: BrowserTab) -> Bool {
  lane(tab) == brams_day and problems(tab) == pages.sample_problems and tab.is_disabled("Undo")
}

test "a new block in a full lane changes nothing, however its panel is left" {
  set_time_limit(120s)
  tab = open_bram()
  begin_time_away(tab)
  expect is_untouched(tab) and tab.texts(css(".editor [aria-pressed=true]")) == ["Away"]
  tab.type("From", "20:00")
  match each("Close", "Delete", "escape", "delete", "reload") {
    "escape" => tab.press("escape")
    "delete" => tab.press_in(role(:button, "Away"), "delete")
    "reload" => tab.reload()
    button => tab.click(button)
  }

  expect tab.count(css(".editor")) == 0 and saved_town(tab) is none
  tab.click(css("#person-{bram} button"))
  expect is_untouched(tab)
}

test "Set times lays a new block down where the designer says, as one step to undo" {
  set_time_limit(120s)
  tab = open_bram()
  begin_time_away(tab)
  tab.type("From", "20:00")
  tab.type("Until", "21:00")
  tab.click("Set times")
  expect lane(tab) == [
    brams_day[0], brams_day[1], "Wander at Tavern, 19:00–20:00", "Away, 20:00–21:00",
    "Wander at Tavern, 21:00–23:00", brams_day[3],
  ]
  expect problems(tab, about: "Smithy")
    == ["Smithy is unstaffed | 09:00–09:25 | Whatever the conditions"]
  tab.click("Undo")
  expect is_untouched(tab)
}

test "a lane that has free time gets its block at once" {
  set_time_limit(120s)
  tab = open_bram()
  tab.click("Add a block to Harvest fair")
  expect lane(tab, condition: fair) == ["Wander at Square, 12:00–14:00"]
}
