// Says in plain words what's wrong with a file. It's the Town's own claims that refuse one, but
// their message doesn't say which part is at fault.
import json { Json }
import ./painting { clash }
import ./parts { Block, Condition, Id, Lane, Person, Place, Quest, Rule }
import ./town { Crossing, max_conditions }

// What a town's file holds, whether or not it holds together.
data Contents is Json {
  name: Text,
  crossing: Crossing,
  places: List<Place>,
  people: List<Person>,
  conditions: List<Condition>,
  blocks: List<Block>,
  quests: List<Quest>,
  rules: List<Rule> = [],
}

// `error` is what reading `text` as a town failed with.
pub fn explain(text: Str, error: json.Error) -> Text {
  if not error.path.is_empty() { return bad_field(text, error) }
  fault = json.try_decode<Contents>(text.strip_prefix("\u{feff}") else text).map(it => it.fault())
  if fault is some(some(found)) { found } else { "It isn't a town: {error}" }
}

fn bad_field(text: Str, error: json.Error) -> Text {
  // An unknown field's reason begins with its column, and may end with a guess at what was meant.
  reason = "{error.reason}"
  (how, guess): (Text, Text) = match reason.cut_text("isn't allowed here") {
    (_, some(rest)) => ("isn't a field that it can have", rest.strip_prefix(".") else rest)
    (_, none) => (reason, "")
  }

  (head, field) = error.path.cut('.')
  part = part_at(text, head) else return "In the town, “{error.path}” {how}.{guess}"
  subject = if field is some(name) { "In {part}, “{name}”" } else { "In the town, {part}" }
  "{subject} {how} ({error.path}).{guess}"
}

// Names the part that's at a path such as "quests[0]", as far as it can be made out.
fn part_at(text: Str, path: Str) -> Text? {
  (list, some(rest)) = path.cut('[') else return none
  index = try (try rest.strip_suffix("]")).parse_digits(10)
  file = json.parse(text) catch _ { return none }
  part = file.at(list).item(index)
  noun = match list {
    "places" => "place"
    "people" => "person"
    "conditions" => "condition"
    "blocks" => "block"
    "quests" => "quest"
    "rules" => "rule"
    else => return none
  }

  if part.at("name").as_text() is some(name) { return "the {noun} “{name}”" }
  if part.at("lane").at("person").as_int() is some(id)
      and file.at("people").as_list() is some(people) {
    for person in people {
      if person.at("id").as_int() == id and person.at("name").as_text() is some(name) {
        return "one of {name}'s blocks"
      }
    }
  }

  "{noun} number {index + 1}"
}

// The first thing that keeps it from being a town.
fn Contents.fault(self) -> Text? {
  if @conditions.size > max_conditions {
    return "It has {@conditions.size} conditions, and a town can have {max_conditions} at most."
  }

  faults = [
    shared_id("places", @places.map(it => (it.id, it.name))),
    shared_id("people", @people.map(it => (it.id, it.name))),
    shared_id("conditions", @conditions.map(it => (it.id, it.name))),
    shared_id("quests", @quests.map(it => (it.id, it.name))),
    @blocks.filter_map(block => @block_fault(block)).first(),
    @overlap(),
    @quests.filter_map(quest => @quest_fault(quest)).first(),
    @places.filter_map(place => @place_fault(place)).first(),
    @rule_fault(),
  ]
  faults.filter_map(fault => fault).first()
}

fn shared_id(kind: Str, named: [(Id, Text)]) -> Text? {
  var names = Map<Id, Text>()
  for part in named {
    (id, name) = part
    if names.get(id) is some(other) {
      return "The {kind} “{other}” and “{name}” have the same id, {id}."
    }

    names[id] = name
  }

  none
}

fn stranger(noun: Str, id: Id) -> Text { "a {noun} that isn't in the town (id {id})" }

fn Contents.has_place(self, id: Id) -> Bool { @places.any(place => place.id == id) }

fn Contents.person_name(self, id: Id) -> Text? { @people.first_where(it => it.id == id)?.name }

fn Contents.condition_name(self, id: Id) -> Text? {
  @conditions.first_where(it => it.id == id)?.name
}

fn Contents.unknown_condition(self, ids: [Id]) -> Text? {
  stranger("condition", try ids.first_where(id => @condition_name(id) is none))
}

// As in "Ann's usual blocks". It's none if the lane names something that isn't there.
fn Contents.blocks_of(self, lane: Lane) -> Text? {
  owner = try @person_name(lane.person)
  id = lane.condition else return "{owner}'s usual blocks"
  "{owner}'s blocks for {try @condition_name(id)}"
}

fn Contents.block_fault(self, block: Block) -> Text? {
  times = block.span.text()
  owner = @person_name(block.lane.person)
    else return "The block of {times} belongs to {stranger("person", block.lane.person)}."

  if block.lane.condition is some(id) and @unknown_condition([id]) is some(unknown) {
    return "{owner}'s block of {times} is for {unknown}."
  }

  subject = "One of {try @blocks_of(block.lane)}, {times},"
  match (block.activity, block.place) {
    (:away, none) => none
    (:away, some(_)) => "{subject} is Away, so it can't have a place."
    (_, none) => "{subject} has no place, and only an Away block can do without one."
    (_, some(id)) if @has_place(id) => none
    (_, some(id)) => "{subject} is at {stranger("place", id)}."
  }
}

fn Contents.overlap(self) -> Text? {
  for index, later in @blocks {
    earlier = @blocks[..index].first_where(block => clash(block, later)) else continue
    return "Two of {try @blocks_of(later.lane)} overlap: {earlier.span.text()} and {later.span.text()}."
  }

  none
}

fn Contents.quest_fault(self, quest: Quest) -> Text? {
  subject = "The quest “{quest.name}”"
  if quest.cast.first_where(id => @person_name(id) is none) is some(id) {
    return "{subject} has in its cast {stranger("person", id)}."
  }

  if quest.place is some(id) and not @has_place(id) {
    return "{subject} is at {stranger("place", id)}."
  }

  if @unknown_condition(quest.needs) is some(unknown) { return "{subject} needs {unknown}." }
  if @unknown_condition(quest.rules_out) is some(unknown) {
    return "{subject} rules out {unknown}."
  }

  both = try quest.needs.first_where(id => quest.rules_out.has(id))
  "{subject} both needs {try @condition_name(both)} and rules it out."
}

fn Contents.place_fault(self, place: Place) -> Text? {
  if place.hours is none and not place.closed_in.is_empty() {
    return "The place “{place.name}” is closed in some conditions, but has no opening hours."
  }

  "The shop “{place.name}” is closed in {try @unknown_condition(place.closed_in)}."
}

fn Contents.rule_fault(self) -> Text? {
  for index, rule in @rules {
    subject = "The rule “{@rule_text(rule)}”"
    if @unknown_condition([rule.condition, rule.other]) is some(unknown) {
      return "{subject} names {unknown}."
    }

    if rule.condition == rule.other { return "{subject} is between a condition and itself." }
    if @rules[..index].first_where(it => rule.repeats(it)) is some(earlier) {
      return "{subject} repeats “{@rule_text(earlier)}”."
    }
  }

  none
}

fn Contents.rule_text(self, rule: Rule) -> Text {
  "{@condition_name(rule.condition) else "?"} {rule.bond.label} {@condition_name(rule.other) else "?"}"
}
