// Adding a block with "+ Block", above all to a lane that's full.
import random
import test_tabs { BrowserTab, css, open_tab, role }
import ./pages {
  add_block, click_person, lane, open_town, problems, sample_problems, saved_town, set_activity,
}
import ./rules/clock { Span, time_text }
import ./rules/fixtures { ann, bakery, inn, rain }
import ./rules/parts { Activity, Block, Id, Lane }
import ./rules/sample
import ./rules/town { Town }

with test_tabs

const brams_day: List<Text> = [
  "Work at Smithy, 09:00–17:00",
  "Wander at Orchard, 17:00–19:00",
  "Wander at Tavern, 19:00–23:00",
  "Sleep at Cottages, 23:00–09:00",
]

fn open_bram() -> BrowserTab {
  tab = open_tab("/")
  click_person(tab, sample.bram)
  tab
}

fn is_untouched(tab: BrowserTab) -> Bool {
  lane(tab) == brams_day and problems(tab) == sample_problems and tab.is_disabled("Undo")
}

test "a new block in a full lane changes nothing, however its panel is left" {
  set_time_limit(120s)
  tab = open_bram()
  tab.click("Add a block to Usual day")
  set_activity(tab, "Away")
  expect is_untouched(tab) and tab.texts(css(".editor [aria-pressed=true]")) == ["Away"]
  tab.type("From", "20:00")
  match each("Close", "Delete", "escape", "delete", "reload") {
    "escape" => tab.press("escape")
    "delete" => tab.press_in(role(:button, "Away"), "delete")
    "reload" => tab.reload()
    button => tab.click(button)
  }

  expect tab.count(css(".editor")) == 0 and saved_town(tab) is none
  click_person(tab, sample.bram)
  expect is_untouched(tab)
}

test "Set times lays a new block down where the designer says, as one step to undo" {
  set_time_limit(120s)
  tab = open_bram()
  add_block(tab, "Usual day", "Away", "20:00", "21:00")
  expect lane(tab) == [
    brams_day[0], brams_day[1], "Wander at Tavern, 19:00–20:00", "Away, 20:00–21:00",
    "Wander at Tavern, 21:00–23:00", brams_day[3],
  ]
  expect problems(tab, about: "Smithy")
    == ["Smithy is unstaffed | 09:00–09:25 | Whatever the conditions"]
  tab.click("Undo")
  expect is_untouched(tab)
}

test "a lane that has free time gets its block at once" {
  set_time_limit(120s)
  tab = open_bram()
  tab.click("Add a block to Harvest fair")
  expect lane(tab, condition: sample.fair) == ["Wander at Square, 12:00–14:00"]
}

// What the lane's block has them doing at each minute.
fn minutes_of(town: Town, of: Lane) -> List<(Activity, Id?)?> {
  own = town.blocks_in(of)
  List.filled_by(
    1440,
    minute => own.first_where(it => it.span.has(minute)).map(it => (it.activity, it.place)),
  )
}

test "whatever a lane holds, adding a block cuts others only at the times that are chosen" {
  set_time_limit(120s)
  var rng = random.new(each(0..3))
  (name, condition): (Text, Id?) = each(("Usual day", none), ("Rain", rain))
  target = Lane { person: ann, condition }
  var town = fixtures.hamlet()

  // The first block leaves this much of the day free, and the others may take some of that.
  for length in [1440 - each(0, 1, 600), 1 + rng.below(300), 1 + rng.below(300)] {
    span = Span { start: rng.below(1440), length }
    town.paint(Block { lane: target, span, activity: :work, place: [bakery, inn][rng.below(2)] })
  }

  chosen = Span { start: rng.below(1440), length: 1 + rng.below(300) }
  tab = open_town(town)
  tab.click("Add a block to {name}")
  tab.type("From", time_text(chosen.start))
  tab.type("Until", time_text(chosen.end()))
  set_activity(tab, "Sleep")
  tab.type("Place", "Inn")
  before = minutes_of(town, target)
  for minute, doing in minutes_of(saved_town(tab) else panic("the town has gone"), target) {
    expect before[minute] is none or doing == before[minute]
  }

  tab.click("Set times")
  for minute, doing in minutes_of(saved_town(tab) else panic("the town has gone"), target) {
    expect doing
      == if chosen.has(minute) { some((Activity.sleep, some(inn))) } else { before[minute] }
  }
}
