// The rules are compared with the slow model, on generated towns.
import ./findings { Finding, Flaw }
import ./fixtures { ann, bakery, block, bob, cat, cottage, fair, hamlet_with, inn, rain }
import ./intent { Excuse }
import ./model
import ./parts { Activity, Alertness, Block, Lane }
import ./sketches { Sketch, sketch, sketch_with_settings, sketch_with_time_away }
import ./triage
import ./walking
import ../views/words

test "an encounter that only two conditions together rule out is reported with both" {
  var town = hamlet_with([
    block(ann, "0-0", :work, inn),
    block(bob, "0-0", :work, inn),
    block(ann, "0-12", :sleep, cottage, when: rain),
    block(bob, "12-0", :work, bakery, when: fair),
  ])
  town.put_quest(Quest { id: 20, name: "Chat", cast: [ann, bob], minutes: 10 })
  forecasts = survey(town)
  expect forecasts.map(found => found.holding) == [[], [rain], [fair], [rain, fair]]
  expect dead_ends(forecasts, 0) == [[rain, fair]]
}

fn rank(flaw: Flaw) -> Int {
  match flaw {
    :impossible(_, _) => 0
    :long_wait(_, _) => 1
    :unstaffed(_, _) => 2
    :missed(_, _) => 3
  }
}

// Every window, wait, reason, shift, gap and missed block, and the flaws that they make.
fn compare_survey(drawn: Sketch) {
  town = drawn.town()
  forecasts = survey(town)
  expected = model.combinations(drawn).map(holding => model.forecast(drawn, holding))
  expect forecasts == expected

  flaws = findings.findings(town, forecasts)
  listed = model.flaws(drawn, expected)
  compare_findings(flaws, listed)
  compare_findings(triage.problems(town, flaws), having(none, drawn, listed))
  for excuse in Excuse.all {
    compare_findings(triage.set_aside(town, flaws, excuse), having(excuse, drawn, listed))
  }

  for index, quest in drawn.quests {
    tally = triage.tally(town, forecasts, index)
    var dead_ends = 0, long_waits = 0
    for flaw, holdings in having(none, drawn, listed) {
      if flaw is :impossible(id, _) and id == quest.id { dead_ends += holdings.size }
      if flaw is :long_wait(id, _) and id == quest.id { long_waits += holdings.size }
    }

    days = model.possible_days(drawn).filter(holding => model.is_offered(quest, holding))
    waits = expected.filter_map(found => match found.outcomes[index] {
      :possible(_, wait) if days.has(found.holding) => some(wait.minutes)
      else => none
    })

    expect tally == triage.Tally { days: days.size, dead_ends, long_waits, worst_wait: waits.max() }
  }

  expect intent.possible_days(town) == model.possible_days(drawn)
  expect intent.contradictions(town) == model.contradictions(drawn)
}

type Listing = Map<Flaw, List<Combination>>

fn having(excuse: Excuse?, drawn: Sketch, listed: Listing) -> Listing {
  var kept = Map<Flaw, List<Combination>>()
  for flaw, holdings in listed {
    for holding in holdings {
      if model.excuse(drawn, flaw, holding) == excuse { kept.get_or_insert(flaw, []).push(holding) }
    }
  }

  kept
}

fn compare_findings(flaws: [Finding], listed: Listing) {
  expect flaws.size == listed.size
  for flaw, holdings in listed { expect flaws.has(Finding { flaw, combinations: holdings }) }

  ranks = flaws.map(finding => rank(finding.flaw))
  expect ranks == ranks.sorted()
}

// What the timeline and the map show, with every condition switched on.
fn compare_preview(drawn: Sketch) {
  town = drawn.town()
  holding = combination_of(town, Set.of(drawn.conditions.sorted()))
  days = day.days_of(town, holding)
  diaries = model.diaries(drawn, drawn.conditions)
  expect days.map(lived => (lived.person, lived.legs()))
    == diaries.map(diary => (diary.person, diary.legs()))

  for index, lived in days {
    for leg in lived.legs().filter(leg => leg.stop is none and leg.span.length < 1440) {
      last = lived.progress(clock.previous(leg.span.end())) else panic("they aren't walking")
      expect words.leg(town, lived, leg)
        == "Walk to {words.place_name(town, last.to)}, {leg.span.text()}"
    }

    expect lived.minutes_on_the_road() == diaries[index].seen.count(stop => stop is none)

    // Someone who never arrives is further behind each day, so no one day is right.
    if walking.never_arrives(lived.walks) { continue }
    for minute in 0..1440 { expect lived.progress(minute) == diaries[index].road[minute] }
  }

  found = forecast(town, holding, days)
  ready = List.filled_by(1440, minute => found.ready_at(town, minute))
  for quest in drawn.quests {
    is_offered = model.is_offered(quest, drawn.conditions)
    expect ready.map(quests => quests.has(quest))
      == model.chances(quest, diaries).map(can_start => can_start and is_offered)
  }
}

type Choice = Int where 0 <= it < 3
type Slot = Int where 0 <= it < 72

data Stroke {
  person: Choice,
  lane: Choice,
  from: Slot,
  to: Slot,
  activity: Activity,
  place: Choice,
}

data Wish { is_pair: Bool, is_alone: Bool, place: Choice?, alertness: Alertness, length: Slot }

const people: List<Id> = [ann, bob, cat]
const places: List<Id> = [cottage, bakery, inn]
const lanes: List<Id?> = [none, rain, fair]

fn Stroke.block(self) -> Block {
  Block {
    lane: Lane { person: people[@person], condition: lanes[@lane] },
    span: clock.Span.between(@from * 20, @to * 20),
    activity: @activity,
    place: if @activity == :away { none } else { places[@place] },
  }
}

// On a grid, a walk often ends just as a block does, or just as someone else leaves.
test "the rules agree with acting out a hamlet's days" (
  strokes: List<Stroke>,
  wish: Wish,
  pace: Choice,
) {
  set_time_limit(120s)
  quest = Quest {
    id: 20,
    name: "Chat",
    cast: if wish.is_pair { [ann, bob] } else { [ann] },
    minutes: wish.length + 1,
    is_alone: wish.is_alone,
    place: wish.place.map(index => places[index]),
    alertness: wish.alertness,
  }

  drawn = Sketch {
    crossing: [40, 120, 600][pace],
    places: fixtures.hamlet().places,
    people,
    conditions: [rain, fair],
    strokes: strokes.map(stroke => stroke.block()),
    quests: [quest],
  }

  compare_survey(drawn)
  compare_preview(drawn)
}

test "the rules agree with acting out a random town's days" (seed: Int) {
  set_time_limit(120s)
  compare_survey(sketch(seed))
  compare_preview(sketch(seed))
}

test "the rules agree with the model on a town that has settings, which change no figure" (
  seed: Int,
) {
  set_time_limit(120s)
  drawn = sketch_with_settings(seed)
  compare_survey(drawn)
  compare_preview(drawn)
  (plain, town) = (sketch(seed).town(), drawn.town())
  expect survey(town) == survey(plain)
  for holding in model.combinations(drawn) {
    expect day.days_of(town, holding) == day.days_of(plain, holding)
  }
}

test "the rules agree with the model on a town whose people go away" (seed: Int) {
  set_time_limit(120s)
  compare_survey(sketch_with_time_away(seed))
  compare_preview(sketch_with_time_away(seed))
}

fn is_overnight(span: clock.Span) -> Bool { span.start + span.length > 1440 }

// The comparison shows little unless the towns have these.
fn hard_cases(town: Town) -> Set<Text> {
  var cases = Set<Text>()
  for found in survey(town) {
    for outcome in found.outcomes {
      cases.add(match outcome {
        :possible(windows, _) if windows.size > 1 and windows.any(is_overnight) =>
          "overnight window"
        :possible(_, wait) if wait.from + wait.minutes > 1440 => "overnight wait"
        :possible(_, wait) if wait.minutes == 0 => "no wait"
        :possible(_, _) => continue
        :impossible(:no_cast) => "no cast"
        :impossible(:out_of_town(_)) => "out of town"
        :impossible(:never_meet) => "never meet"
        :impossible(:wrong_alertness) => "wrong alertness"
        :impossible(:never_alone) => "never alone"
        :impossible(:too_short(_)) => "too short"
      })
    }

    if found.shops.any(shop => shop.staffing.staffed.any(is_overnight)) {
      cases.add("overnight shift")
    }

    if found.shops.any(shop => shop.staffing.gaps.size > 1) { cases.add("several gaps") }
    if found.misses.any(miss => is_overnight(miss.span)) { cases.add("overnight miss") }
    days = day.days_of(town, found.holding)
    for lived in days {
      if walking.never_arrives(lived.walks) {
        is_ever_away = lived.stops.any(stop => stop.place is none)
        cases.add(if is_ever_away { "endless walk with time away" } else { "endless walk" })
      }

      for leg in lived.legs().filter(leg => lived.is_away(leg.span.start)) {
        if is_overnight(leg.span) { cases.add("away overnight") }
        left = lived.backlog[clock.previous(leg.span.start)] - 1
        if left > 0 { cases.add("gone while walking") }
        if walking.never_arrives(lived.walks) { continue }
        if left > leg.span.length { cases.add("earlier walk that outlasts time away") }
        if left <= 0 and lived.walks[leg.span.start] > 0 {
          cases.add(if lived.is_walking(leg.span.end()) { "back too soon" } else { "hidden walk" })
        }
      }
    }

    for block in town.blocks.filter(block => block.lane.condition is none) {
      if not days.any(lived => lived.person == block.lane.person) { cases.add("away all day") }
    }
  }

  cases
}

// Compares the first town that has each of these cases.
fn compare_hard_cases(names: [Text], draw: fn(Int) -> Sketch) {
  var wanted: List<Text> = names
  for seed in 0..500 {
    if wanted.is_empty() { break }
    cases = hard_cases(draw(seed).town())
    if not wanted.any(name => cases.has(name)) { continue }
    wanted.retain(name => not cases.has(name))
    compare_survey(draw(seed))
    compare_preview(draw(seed))
  }

  expect wanted == []
}

test "the random towns have every hard case, and the rules agree on each" {
  set_time_limit(120s)
  wanted: List<Text> = [
    "overnight window", "overnight wait", "no wait", "no cast", "out of town", "never meet",
    "wrong alertness", "never alone", "too short", "overnight shift", "several gaps",
    "overnight miss", "endless walk",
  ]
  compare_hard_cases(wanted, sketch)
}

test "the random towns have every hard case of being away, and the rules agree on each" {
  set_time_limit(120s)
  wanted: List<Text> = [
    "away overnight",
    "away all day",
    "gone while walking",
    "earlier walk that outlasts time away",
    "back too soon",
    "hidden walk",
    "endless walk with time away",
  ]
  compare_hard_cases(wanted, sketch_with_time_away)
}
