// A tiny town for tests. Its places lie on a line, so that the walks are easy to work out by hand:
// from the cottage it's 10 minutes to the bakery and 30 to the inn, which are 20 apart.
import ./clock { Minute, Span }
import ./parts { Activity, Block, Condition, Id, Lane, Person, Place, Point }
import ./town { Town }

pub const cottage = 1
pub const bakery = 2
pub const inn = 3
pub const ann = 4
pub const bob = 5
pub const cat = 6
pub const rain = 7
pub const fair = 8

pub fn at(time: Str) -> Minute { clock.parse_time(time) else panic("not a time") }

// Reads a span such as "22-6:30".
pub fn span(times: Str) -> Span {
  (start, some(end)) = times.cut('-') else panic("not a span")
  Span.between(at(start), at(end))
}

pub fn block(person: Id, times: Str, activity: Activity, place: Id, when: Id? = none) -> Block {
  Block { lane: Lane { person, condition: when }, span: span(times), activity, place }
}

pub fn away(person: Id, times: Str, when: Id? = none) -> Block {
  Block { lane: Lane { person, condition: when }, span: span(times), activity: :away }
}

// Nobody has any blocks yet.
pub fn hamlet() -> Town {
  var hamlet = Town("Hamlet")
  hamlet.set_crossing(40)
  hamlet.put_place(Place { id: cottage, name: "Cottage", kind: :home, at: Point { x: 50, y: 100 } })
  hamlet.put_place(Place {
    id: bakery,
    name: "Bakery",
    kind: :store,
    at: Point { x: 150, y: 100 },
    hours: span("8-16"),
  })

  hamlet.put_place(Place { id: inn, name: "Inn", kind: :tavern, at: Point { x: 350, y: 100 } })
  hamlet.put_person(Person { id: ann, name: "Ann", hue: 0 })
  hamlet.put_person(Person { id: bob, name: "Bob", hue: 120 })
  hamlet.put_person(Person { id: cat, name: "Cat", hue: 240 })
  hamlet.put_condition(Condition { id: rain, name: "Rain", kind: :weather })
  hamlet.put_condition(Condition { id: fair, name: "Fair", kind: :story })
  hamlet
}

pub fn hamlet_with(blocks: [Block]) -> Town {
  var filled = hamlet()
  for added in blocks { filled.paint(added) }
  filled
}
