// A town far larger than the sample, with as many conditions as there can be.
import test_tabs { css, wait }
import ./pages { block_at, hold, lane, open_town }
import ./rules/clock { Span, wrap }
import ./rules/parts { Activity, Block, Condition, Lane, Person, Place, Point, Quest }
import ./rules/town { Town }

fn city() -> Town {
  var built = Town("City")
  for id in 0..20 {
    hours: Span? = if id < 8 { Span { start: 540, length: 480 } } else { none }
    built.put_place(Place {
      id,
      name: "Place {id}",
      kind: :home,
      at: Point { x: 40 + id % 5 * 80, y: 45 + id / 5 * 68 },
      hours,
    })
  }

  for id in 1..=6 {
    built.put_condition(Condition { id, name: "Event {id}", kind: :story })
  }

  for id in 0..30 {
    built.put_person(Person { id, name: "Person {id}", hue: id * 12 })
    for turn in 0..8 {
      lane = Lane { person: id, condition: if turn < 6 { none } else { (id + turn) % 6 + 1 } }
      span = Span { start: wrap(id * 15 + turn * 240), length: 240 }
      built.paint(Block {
        lane,
        span,
        activity: Activity.all[turn % 3],
        place: (id / 2 + turn * 3) % 20,
      })
    }
  }

  for id in 0..15 {
    built.put_quest(Quest {
      id: 100 + id,
      name: "Quest {id}",
      cast: [id * 2, id * 2 + 1],
      minutes: 30,
      is_alone: id % 2 == 0,
    })
  }

  built
}

test "a large town can be edited" with test_tabs {
  set_time_limit(120s)
  tab = open_town(city())
  tab.focus(block_at("08:00–12:00"))
  for _ in 0..3 { tab.press("right") }
  expect lane(tab)[2] == "Wander at Place 6, 08:45–12:45"
  expect tab.is_visible("64 combinations checked") and tab.count(css(".quest")) == 15
}

test "the first or the last of 30 people can be dragged with the shops right below" with test_tabs {
  set_time_limit(120s)
  var town = city()
  for id in 2..=6 { town.remove_condition(id) }
  tab = open_town(town)
  tab.resize(1440, 700)
  tab.scroll_by(css("#person-0"), 0.0, 2000.0)
  wait(1s)
  id = each(0, 29)
  tab.type("People to show", "Just Person {id}")
  (row, shop) = (tab.bounding_box(css("#person-{id}")), tab.bounding_box(css("#shop-7")))
  expect row.y > tab.bounding_box(css(".ruler")).y and shop.y + shop.height < 700.0

  before = tab.texts(css(".shop, .quest"))
  hold(tab, F64(id) / 4.0 + 6.0, F64(id) / 4.0 + 8.0)
  expect tab.texts(css(".shop, .quest")) != before and tab.bounding_box(css("#shop-7")) == shop
  tab.pointer_up()
  expect tab.count(css(".person")) == 1 and not tab.is_disabled("Undo")
}
