import test_tabs { BrowserTab, css }
import ../pages { bars, busy_hamlet, gossip, next_id, open_hamlet, open_town }
import ../rules/fixtures { ann, away, bakery, block, bob, fair, hamlet_with, inn, rain, span }
import ../rules/parts { Condition, Rule }
import ../rules/sketches

with test_tabs

fn cells(tab: BrowserTab, id: Int, position: Int) -> List<Text> {
  tab.texts(css("#report-{id} tbody td:nth-child({position})")).filter(text => not text.is_empty())
}

test "every combination has its windows and its longest wait" {
  tab = open_hamlet()
  tab.click("Every combination")
  expect cells(tab, gossip, 1) == ["Ordinary day", "Rain", "Fair", "Rain + Fair"]
  expect cells(tab, gossip, 3) == ["16:20–02:00", "22:20–02:00", "16:20–21:20", "Never"]
  expect cells(tab, gossip, 4) == ["14 h 49 min", "20 h 49 min", "19 h 29 min", "Impossible"]
  expect tab.texts(css("#report-{gossip} .badge")) == ["Impossible in 1 of 4"]
  tab.click("Longest wait")
  expect cells(tab, gossip, 1) == ["Ordinary day", "Fair", "Rain", "Rain + Fair"]
  expect cells(tab, gossip, 4) == ["14 h 49 min", "19 h 29 min", "20 h 49 min", "Impossible"]
}

test "every combination has its shop's staffing" {
  tab = open_hamlet()
  tab.click("Every combination")
  expect cells(tab, bakery, 3) == ["08:10–16:00", "08:10–22:00", "03:20–21:00", "03:20–22:00"]
  expect cells(tab, bakery, 4) == ["10 min", "10 min", "No gaps", "No gaps"]
}

test "an encounter that's always possible has the worst of its waits" {
  var town = busy_hamlet()
  town.put_quest(Quest { ..town.quests[0], is_alone: false })
  tab = open_town(town)
  tab.click("Every combination")
  expect tab.texts(css("#report-{gossip} .badge")) == ["Always possible, within 20 h 49 min"]
}

test "a badge says that there's no wait, and not that it's 0 min" {
  stay = Quest { ..gossip_quest(), cast: [bob], is_alone: false, alertness: :either }
  (quest, badge) = each(
    (stay, "Always possible, with no wait"),
    (Quest { ..stay, needs: [rain] }, "Always possible when on offer, with no wait"),
  )
  expect open_report(quest).texts(css("#report-{gossip} .badge")) == [badge]
}

test "a row opens its day on the timeline" {
  tab = open_hamlet()
  tab.click("Every combination")
  tab.click(css("#report-{gossip} .link", text: "Rain + Fair"))
  expect bars(tab, "#shop-{bakery} .strip") == ["Open 08:00–16:00", "Staffed 03:20–22:00"]
}

test "each quest and each shop has its own figures and drawings" {
  var town = busy_hamlet()
  town.put_quest(Quest { id: next_id, name: "Nap", cast: [bob], minutes: 60, alertness: :asleep })
  town.put_place(Place { ..town.places[2], hours: span("11-4") })
  tab = open_town(town)
  tab.click("Every combination")
  expect cells(tab, next_id, 3)[0] == "03:00–12:00" and cells(tab, next_id, 4)[0] == "15 h 59 min"
  expect cells(tab, inn, 3)[0] == "12:00–03:00" and cells(tab, inn, 4)[0] == "2 h"
  expect tab.texts(css(".report .badge"))
    == ["Impossible in 1 of 4", "Always possible, within 15 h 59 min"]
  expect tab.count(css("#report-{gossip} [aria-label='Possible 16:20–21:20']")) == 1
  expect tab.count(css("#report-{next_id} [aria-label='Possible 03:00–12:00']")) == 4
  expect tab.count(css("#report-{bakery} .gap")) == 2 and tab.count(css("#report-{inn} .gap")) == 8
}

// The hamlet's quest is impossible in Rain + Fair, and its shop has a gap unless there's a fair.
fn open_report(quest: Quest, closed_in: List<Int> = [], rules: [Rule] = []) -> BrowserTab {
  var town = busy_hamlet()
  town.put_quest(quest)
  town.put_place(Place { ..town.places[1], closed_in })
  for rule in rules { town.add_rule(rule) }
  tab = open_town(town)
  tab.click("Every combination")
  tab
}

fn gossip_quest() -> Quest { busy_hamlet().quests[0] }

const apart = Rule { condition: rain, bond: :never_with, other: fair }

fn marks(tab: BrowserTab, id: Int) -> List<Text> {
  List.filled_by(
    4,
    row => tab.texts(css("#report-{id} tbody tr:nth-child({row + 1} of :has(.day)) .mark"))
      .join(", "),
  )
}

test "settings mark rows, and take the red out of them, but leave every figure" {
  tab = open_report(
    Quest { ..gossip_quest(), needs: [rain], wait_limit: 0 },
    closed_in: [rain],
    rules: [apart],
  )
  expect marks(tab, gossip) == ["Not on offer", "", "Not on offer", "Can't happen"]
  expect cells(tab, gossip, 3) == ["16:20–02:00", "22:20–02:00", "16:20–21:20", "Never"]
  expect cells(tab, gossip, 4) == ["14 h 49 min", "20 h 49 min", "19 h 29 min", "Impossible"]
  expect tab.texts(css("#report-{gossip} :is(.danger, .impossible)")) == ["20 h 49 min"]
  expect marks(tab, bakery) == ["", "Closed", "", "Can't happen, Closed"]
  expect cells(tab, bakery, 4) == ["10 min", "10 min", "No gaps", "No gaps"]
  expect tab.count(css("#report-{bakery} .danger")) == 1
    and tab.count(css("#report-{bakery} .excused .gap")) == 1
  tab.click("Longest wait")
  expect marks(tab, gossip) == ["Not on offer", "Not on offer", "", "Can't happen"]
}

test "a quest's badges are about the days that can happen and have it on offer" {
  set_time_limit(120s)
  (quest, rules, badges): (Quest, List<Rule>, List<Text>) = each(
    (gossip_quest(), [apart], ["Always possible, within 20 h 49 min"]),
    (
      Quest { ..gossip_quest(), rules_out: [rain] },
      [],
      ["Always possible when on offer, within 19 h 29 min"],
    ),
    (Quest { ..gossip_quest(), needs: [fair] }, [], ["Impossible in 1 of 2"]),
    (Quest { ..gossip_quest(), needs: [rain, fair] }, [apart], ["Never on offer"]),
    (
      Quest { ..gossip_quest(), wait_limit: 900 },
      [],
      ["Impossible in 1 of 4", "Too long a wait in 2 of 4"],
    ),
    (Quest { ..gossip_quest(), wait_limit: 1169 }, [apart], ["Too long a wait in 1 of 3"]),
  )
  expect open_report(quest, rules: rules).texts(css("#report-{gossip} .badge")) == badges
}

test "a long combination's name wraps in its cell" {
  var town = busy_hamlet()
  town.put_condition(Condition {
    ..town.conditions[0],
    name: "Rain that goes on for forty long days",
  })

  tab = open_town(town)
  tab.resize(1200, 800)
  tab.click("Every combination")
  row = "#report-{gossip} tr:has(.impossible)"
  expect tab.bounding_box(css("{row} .link")).width <= tab.bounding_box(css("{row} .day")).width
}

const proviso =
  "Every wait supposes that the next day has the same conditions, and can be longer if they change."

// A player who comes at 01:51 on a dry day before a wet one waits 44 h 9 min.
test "a wait that a change of weather could double is said to suppose that there's none" {
  set_time_limit(120s)
  var town = hamlet_with([
    block(ann, "1-2", :wander, inn),
    away(ann, "2-1"),
    block(ann, "22-23", :wander, inn, when: rain),
    away(ann, "23-22", when: rain),
  ])
  town.remove_condition(fair)
  town.put_quest(Quest { id: gossip, name: "Gossip", cast: [ann], minutes: 10 })
  tab = open_town(town)
  width = each(390, 1440)
  tab.resize(width, 800)
  tab.click("Every combination")
  expect cells(tab, gossip, 4).map(cell => cell.ends_with("23 h 9 min")) == [true, true]
  expect tab.texts(css("#report-{gossip} .badge")) == ["Always possible, within 23 h 9 min"]
  expect tab.is_visible(proviso)
  line = css(".report p", text: proviso)
  box = tab.bounding_box(line)
  expect box.y >= 0.0 and box.y + box.height <= tab.bounding_box(css("#report-{gossip}")).y
  expect box.x >= 0.0 and box.x + box.width <= F64(width) and not tab.overflows_horizontally(line)
  for label in ["Edit the conditions", "Delete Rain", "Done"] { tab.click(label) }
  expect not tab.is_visible(proviso)
  tab.click("How it works")
  expect tab.has_text(css(".help"), proviso)
}

test "whatever the town, its report begins with that limit exactly when it has conditions" {
  set_time_limit(120s)
  count = each(0..=3)
  var seed = each(0, 100)
  while sketches.sketch(seed).conditions.size != count { seed += 1 }
  tab = open_town(sketches.sketch_with_time_away(seed).town())
  tab.click("Every combination")
  expect tab.texts(css(".report"))[0].starts_with(proviso) == (count > 0)
  expect tab.is_visible(proviso) == (count > 0)
}
