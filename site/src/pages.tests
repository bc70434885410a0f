// What the page tests share: their towns, a designer's steps, and ways to read the page back.
// A test sits beside the view that it reads. Keys, Undo, saving and files are tested in state/.
import json
import test_tabs { BrowserTab, css, open_blank_tab, role, wait }
import ./rules/clock
import ./rules/fixtures { ann, at, bakery, block, bob, cat, cottage, fair, inn, rain }
import ./rules/parts { Block, Id, Quest }
import ./rules/sample
import ./rules/town { Town }

// Towns

pub const gossip = 20

// The id of whatever is added to the busy hamlet first.
pub const next_id = 21

// Ann bakes and then drinks past midnight. Bob keeps the inn, and Cat only comes for the fair.
// Rain takes away the first half of Ann's time with Bob, and the fair takes the second.
pub fn busy_hamlet() -> Town {
  var hamlet = fixtures.hamlet_with([
    block(ann, "2-8", :sleep, cottage),
    block(ann, "8-16", :work, bakery),
    block(ann, "18-2", :wander, inn),
    block(ann, "16-22", :work, bakery, when: rain),
    block(bob, "3-12", :sleep, inn),
    block(bob, "12-3", :work, inn),
    block(cat, "21-3", :wander, inn, when: fair),
    block(cat, "3-21", :work, bakery, when: fair),
  ])

  hamlet.put_quest(Quest {
    id: gossip,
    name: "Gossip",
    cast: [ann, bob],
    minutes: 30,
    is_alone: true,
  })

  hamlet
}

// The sample's problems, which are also those of its older files.
pub const sample_problems: List<Text> = [
  "“The bribe” is impossible | They never meet | On every day with Rain and Curfew, but not Harvest fair | Rain + Curfew",
  "“The bribe” is impossible | Whenever they meet awake, someone else is there | On every day with Rain, Harvest fair and Curfew | Rain + Harvest fair + Curfew",
  "“Sweethearts” is impossible | The best chance lasts 29 min, and it needs 30 min | On every day with Harvest fair, but not Rain | Harvest fair, Harvest fair + Curfew",
  "Bakery is unstaffed | 11:00–14:00 | On every day with Harvest fair | Harvest fair, Rain + Harvest fair, Harvest fair + Curfew, Rain + Harvest fair + Curfew",
  "Smithy is unstaffed | 09:00–09:25 | Whatever the conditions",
]

pub fn open_town(saved: Town) -> BrowserTab {
  tab = open_blank_tab()
  tab.store(:local, "town", json.encode(saved))
  tab.visit("/")
  tab
}

pub fn open_hamlet() -> BrowserTab { open_town(busy_hamlet()) }

pub fn open_sample_with(blocks: [Block]) -> BrowserTab {
  var town = sample.wickerford()
  for added in blocks { town.paint(added) }
  open_town(town)
}

// Steps

pub fn open_file(tab: BrowserTab, text: Str) {
  tab.add_file("town.json", "application/json", text.bytes)
  tab.type(css("input[type=file]"), "town.json")
}

// Picks an item of the town's menu.
pub fn choose(tab: BrowserTab, item: Str) {
  tab.click(css(".town"))
  tab.click(item)
}

// A tab that was frozen in the background doesn't hear what the others save.
pub fn save_unheard(tab: BrowserTab, theirs: Town) {
  tab.store(:local, "town", json.encode(theirs), is_heard: false)
}

pub fn toggle(tab: BrowserTab, condition: Str) { tab.click(css(".toggle", text: condition)) }

// Moves the ruler, and so the map, to a time of day.
pub fn set_time(tab: BrowserTab, time: Str) { tab.type("Time of day", "{at(time)}") }

pub fn click_person(tab: BrowserTab, person: Id) { tab.click(css("#person-{person} button")) }

pub fn block_at(times: Str) -> Text { css(".block[aria-label$='{times}']:not(.continued)") }

pub fn set_activity(tab: BrowserTab, activity: Str) { tab.click(role(:button, activity)) }

// Fills in the times of the open panel's block or shop, and presses Set times.
pub fn set_times(tab: BrowserTab, from: Str, until: Str) {
  tab.type("From", from)
  tab.type("Until", until)
  tab.click("Set times")
}

pub fn add_block(tab: BrowserTab, lane_name: Str, activity: Str, from: Str, until: Str) {
  tab.click("Add a block to {lane_name}")
  set_activity(tab, activity)
  set_times(tab, from, until)
}

// Adds a rule in the conditions' dialog, as in `add_rule(tab, "Rain", "never with", "Fair")`.
pub fn add_rule(tab: BrowserTab, condition: Str, bond: Str, other: Str) {
  tab.click("Edit the conditions")
  tab.type("The rule's condition", condition)
  tab.type("How it comes", bond)
  tab.type("The other condition", other)
  tab.click("Add the rule")
  tab.click("Done")
}

pub fn limit_wait(tab: BrowserTab, limit: Str) {
  tab.type("Longest acceptable wait", limit)
  tab.press("enter")
}

// Moves the pointer to an hour on the unfolded person's usual day, or on their lane for a
// condition.
pub fn point(tab: BrowserTab, hour: F64, condition: Id = 0) {
  strip = css("#lane-{condition} .strip")
  tab.point_at(strip, tab.bounding_box(strip).width * hour / 24.0, 12.0)
}

// Drags from one hour to another, and doesn't let go.
pub fn hold(tab: BrowserTab, from: F64, to: F64, condition: Id = 0) {
  point(tab, from, condition: condition)
  tab.pointer_down()
  point(tab, to, condition: condition)
}

pub fn drag(tab: BrowserTab, from: F64, to: F64, condition: Id = 0) {
  hold(tab, from, to, condition: condition)
  tab.pointer_up()
}

// A finger has to rest on the lane first.
pub fn drag_by_finger(tab: BrowserTab, from: F64, to: F64) {
  strip = css("#lane-0 .strip")
  hour = tab.bounding_box(strip).width / 24.0
  tab.finger_down(strip, from * hour, 12.0)
  wait(1s)
  tab.finger_move(strip, to * hour, 12.0)
  tab.finger_up()
}

// Reading back

pub fn saved_town(tab: BrowserTab) -> Town? {
  json.try_decode<Town>(try tab.stored(:local, "town"))
}

// What the bars of one strip say, in the order that they're drawn.
pub fn bars(tab: BrowserTab, strip: Str) -> List<Text> {
  var labels = List<Text>()
  for position in 1..=tab.count(css("{strip} > *")) {
    bar = css("{strip} > .bar:nth-child({position}):not(.continued)")
    if tab.count(bar) == 1 { labels.push(tab.attribute(bar, "aria-label") else "") }
  }

  labels
}

// The times at which a bar's two edges are really drawn on its row's strip.
pub fn drawn_times(tab: BrowserTab, row: Str, bar: Str) -> Text {
  whole = tab.bounding_box(css("{row} .strip"))
  part = tab.bounding_box(css("{row} {bar}"))
  minutes = [part.x, part.x + part.width].map(x => (x - whole.x) / whole.width * 1440.0)
  minutes.map(edge => clock.time_text(clock.wrap(edge.round().to_int_clamped(0, 1440)))).join("–")
}

// The people whom the timeline shows.
pub fn names(tab: BrowserTab) -> List<Text> { tab.texts(css(".person .token + span")) }

// The day of the person who has this id.
pub fn day_of(tab: BrowserTab, person: Id) -> List<Text> { bars(tab, "#person-{person} .strip") }

pub fn on_the_road(tab: BrowserTab, person: Id) -> Text {
  tab.texts(css("#person-{person} .figure"))[0]
}

pub fn walks(tab: BrowserTab, person: Id) -> List<Text> {
  day_of(tab, person).filter(leg => leg.starts_with("Walk"))
}

// The blocks of the unfolded person's usual day, or of their override for a condition.
pub fn lane(tab: BrowserTab, condition: Id = 0) -> List<Text> {
  bars(tab, "#lane-{condition} .strip")
}

// A quest's windows, or what's in its way, and then its longest wait.
pub fn chances(tab: BrowserTab, quest: Id) -> List<Text> {
  bars(tab, "#quest-{quest} .strip").filter(label => label.starts_with("Possible"))
    + tab.texts(css("#quest-{quest} :is(.remark, .figure > *)"))
}

// What the map says of someone who's on it.
pub fn pawn(tab: BrowserTab, person: Id) -> Text? {
  tab.attribute(css("#pawn-{person}"), "aria-label")
}

// Each entry of Problems, or of what's set aside, as its lines and then its combinations.
fn entries(tab: BrowserTab, list: Str) -> List<Text> {
  more = css("{list} .more")
  while tab.count(more) > 0 { tab.click(css("{list} li:not(:has(.more) ~ li) .more")) }
  List.filled_by(tab.count(css("{list} > li")), index => {
    entry = "{list} > li:nth-child({index + 1})"
    lines = tab.texts(css("{entry} :is(h3, p, small)"))
    days = tab.texts(css("{entry} button"))
    (if days.is_empty() { lines } else { lines + [days.join(", ")] }).join(" | ")
  })
}

pub fn problems(tab: BrowserTab, about: Str = "") -> List<Text> {
  entries(tab, ".problems > ul").filter(entry => entry.contains(about))
}

pub fn set_aside(tab: BrowserTab, about: Str = "") -> List<Text> {
  if tab.count(css(".set-aside:not([open])")) == 1 { tab.click(css(".set-aside summary")) }
  entries(tab, ".set-aside > ul").filter(entry => entry.contains(about))
}
