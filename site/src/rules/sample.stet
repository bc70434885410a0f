// The town that a first visit opens. It has a few flaws on purpose, for the page to point out.
import ./clock { Span }
import ./parts { Activity, Block, Condition, Id, Lane, Person, Place, Point, Quest }
import ./town { Town }

// Tests write these ids in full, as in `sample.fair`, since their own hamlet has a fair too.
pub const cottages = 1
pub const bakery = 2
pub const smithy = 3
pub const tavern = 4
pub const square = 5
pub const chapel = 6
pub const tower = 7
pub const jetty = 8
pub const orchard = 9

pub const odile = 11
pub const voss = 12
pub const marta = 13
pub const bram = 14
pub const pip = 15
pub const anselm = 16

pub const rain = 21
pub const fair = 22
pub const curfew = 23

pub const bribe = 31
pub const sweethearts = 32
pub const loaded_dice = 33
pub const steal_the_key = 34

const places: List<Place> = [
  Place { id: cottages, name: "Cottages", kind: :home, at: point(60, 115) },
  Place { id: bakery, name: "Bakery", kind: :store, at: point(140, 75), hours: span("6-14") },
  Place { id: smithy, name: "Smithy", kind: :workshop, at: point(150, 215), hours: span("9-17") },
  Place { id: tavern, name: "Tavern", kind: :tavern, at: point(275, 150), hours: span("17-2") },
  Place { id: square, name: "Square", kind: :outdoors, at: point(195, 135) },
  Place { id: chapel, name: "Chapel", kind: :temple, at: point(245, 45) },
  Place { id: tower, name: "Gatehouse", kind: :tower, at: point(350, 75) },
  Place { id: jetty, name: "Jetty", kind: :waterside, at: point(335, 225) },
  Place { id: orchard, name: "Orchard", kind: :outdoors, at: point(55, 220) },
]

const people: List<Person> = [
  Person { id: odile, name: "Odile", hue: 345 },
  Person { id: voss, name: "Voss", hue: 220 },
  Person { id: marta, name: "Marta", hue: 28 },
  Person { id: bram, name: "Bram", hue: 185 },
  Person { id: pip, name: "Pip", hue: 110 },
  Person { id: anselm, name: "Anselm", hue: 275 },
]

const conditions: List<Condition> = [
  Condition { id: rain, name: "Rain", kind: :weather },
  Condition { id: fair, name: "Harvest fair", kind: :story },
  Condition { id: curfew, name: "Curfew", kind: :story },
]

const quests: List<Quest> = [
  Quest { id: bribe, name: "The bribe", cast: [odile, voss], minutes: 20, is_alone: true },
  Quest { id: sweethearts, name: "Sweethearts", cast: [marta, bram], minutes: 30, is_alone: true },
  Quest {
    id: loaded_dice,
    name: "Loaded dice",
    cast: [bram, anselm, odile],
    minutes: 60,
    place: tavern,
  },
  Quest {
    id: steal_the_key,
    name: "Steal the key",
    cast: [voss],
    minutes: 15,
    is_alone: true,
    place: tower,
    alertness: :asleep,
  },
]

const blocks: List<Block> = [
  block(odile, "3-11", :sleep, tavern),
  block(odile, "11-14", :wander, square),
  block(odile, "14-16:30", :wander, chapel),
  block(odile, "17-23:30", :work, tavern),
  block(odile, "23:30-2", :wander, jetty),
  block(odile, "11-17", :work, tavern, when: rain),
  block(odile, "9-14", :work, square, when: fair),
  block(odile, "22-3", :work, tavern, when: curfew),

  block(voss, "2-9", :sleep, tower),
  block(voss, "9-15", :work, tower),
  block(voss, "15-17", :wander, chapel),
  block(voss, "17-23", :work, tower),
  block(voss, "23-2", :wander, jetty),
  block(voss, "11-15", :work, square, when: fair),
  block(voss, "21-5", :work, square, when: curfew),

  block(marta, "21-5:30", :sleep, cottages),
  block(marta, "6-14", :work, bakery),
  block(marta, "14-17", :wander, square),
  block(marta, "17-21", :wander, orchard),
  block(marta, "16:30-19", :wander, smithy, when: rain),
  block(marta, "19-21", :sleep, cottages, when: rain),
  block(marta, "11-18", :work, square, when: fair),

  block(bram, "23-9", :sleep, cottages),
  block(bram, "9-17", :work, smithy),
  block(bram, "17-19", :wander, orchard),
  block(bram, "19-23", :wander, tavern),
  block(bram, "17-19", :work, smithy, when: rain),
  block(bram, "21-23", :sleep, cottages, when: curfew),

  block(pip, "2-10", :sleep, cottages),
  block(pip, "10-15", :wander, jetty),
  block(pip, "15-20", :wander, square),
  block(pip, "20-2", :work, tavern),
  block(pip, "10-20", :wander, bakery, when: rain),

  block(anselm, "22-5", :sleep, chapel),
  block(anselm, "5-14", :work, chapel),
  block(anselm, "14-18", :wander, square),
  block(anselm, "18-22", :wander, tavern),
  block(anselm, "14-18", :work, chapel, when: rain),
  block(anselm, "21-22", :sleep, chapel, when: curfew),
]

pub fn wickerford() -> Town {
  build() catch _ { panic("the sample town doesn't hold together") }
}

fn build() -> Town {
  var built = Town("Wickerford")
  built.set_crossing(75)
  for place in places { built.put_place(place) }
  for person in people { built.put_person(person) }
  for condition in conditions { built.put_condition(condition) }
  for quest in quests { built.put_quest(quest) }
  for added in blocks { built.paint(added) }
  built
}

fn block(person: Id, times: Str, activity: Activity, place: Id, when: Id? = none) -> Block {
  Block { lane: Lane { person, condition: when }, span: span(times), activity, place }
}

fn point(x: Int, y: Int) -> Point { Point { x, y } }

fn span(times: Str) -> Span {
  ends = times.split('-').list().filter_map(time => clock.parse_time(time))
  Span.between(ends[0], ends[1])
}
