// How the page puts things into words.
import ../rules/day { Day, Leg }
import ../rules/causes { Cause }
import ../rules/clock
import ../rules/encounter { Obstacle }
import ../rules/intent { Excuse }
import ../rules/marks { Wait }
import ../rules/parts { Activity, Id, Lane, Quest, Rule }
import ../rules/plan { Combination }
import ../rules/town { Mentions, Refusal, Town, max_conditions }

pub fn place_name(town: Town, id: Id) -> Text { town.place(id)?.name else "" }

pub fn person_name(town: Town, id: Id) -> Text { town.person(id)?.name else "" }

pub fn condition_name(town: Town, id: Id) -> Text { town.condition(id)?.name else "" }

pub fn initial(name: Str) -> Text {
  for letter in name.chars { return "{letter}" }
  ""
}

// A place's name, or "Away" for none.
pub fn whereabouts(town: Town, place: Id?) -> Text {
  if place is some(id) { place_name(town, id) } else { Activity.away.label }
}

// As in "Work at Inn", "Free time at Inn" or "Away".
pub fn doing(town: Town, activity: Activity?, place: Id?) -> Text {
  what = activity?.label else "Free time"
  if place is some(id) { "{what} at {place_name(town, id)}" } else { what }
}

pub fn leg(town: Town, day: Day, leg: Leg) -> Text {
  what = match leg.stop {
    some(stop) => doing(town, stop.activity, stop.place)
    none => "Walk to {place_name(town, day.destination(leg.span))}"
  }

  "{what}, {leg.span.text()}"
}

pub const away_all_day = "Out of town, and away all day"

// As in "Ann, Bob and Cat".
pub fn listed(names: [Text]) -> Text {
  if names.size < 2 { return names.join("") }
  "{names[..names.size - 1].join(", ")} and {names[names.size - 1]}"
}

fn venue(town: Town, quest: Quest) -> Text {
  if quest.place is some(id) { " at {place_name(town, id)}" } else { "" }
}

// As in "Ann and Bob, alone at Inn for 30 min".
pub fn demand(town: Town, quest: Quest) -> Text {
  if quest.cast.is_empty() { return "Nobody yet" }
  var manner = List<Text>()
  if quest.is_alone { manner.push("alone") } else if quest.cast.size > 1 { manner.push("together") }
  if quest.alertness == :asleep { manner.push("asleep") }
  who = listed(quest.cast.map(id => person_name(town, id)))
  how = if manner.is_empty() { "" } else { ", {listed(manner)}" }
  "{who}{how}{venue(town, quest)} for {clock.length_text(quest.minutes)}"
}

// As in "Whenever they meet awake at Inn". A reason needn't be true of any other time.
fn whenever(town: Town, quest: Quest) -> Text {
  state = if quest.alertness == :either { "" } else { " {quest.alertness.name}" }
  [only] = quest.cast else return "Whenever they meet{state}{venue(town, quest)}"
  lead = if quest.place is none { "Wherever" } else { "Whenever" }
  "{lead} {person_name(town, only)} is{state}{venue(town, quest)}"
}

pub fn obstacle(town: Town, quest: Quest, obstacle: Obstacle) -> Text {
  match obstacle {
    :no_cast => "Nobody is in the cast"
    :out_of_town(person) => "{person_name(town, person)} is out of town"
    :never_meet if quest.cast.size == 1 =>
      "{person_name(town, quest.cast[0])} never arrives{venue(town, quest)}"
    :never_meet => "They never meet{venue(town, quest)}"
    :wrong_alertness => {
      who = if quest.cast.size == 1 { "they're" } else { "one of them is" }
      state = if quest.alertness == :asleep { "awake" } else { "asleep" }
      "{whenever(town, Quest { ..quest, alertness: :either })}, {who} {state}"
    }
    :never_alone => "{whenever(town, quest)}, someone else is there"
    :too_short(longest) => "The best chance lasts {clock.length_text(longest)}, and it needs {clock.length_text(quest.minutes)}"
  }
}

pub fn window(span: clock.Span) -> Text { "Possible {span.text()}" }

pub fn wait(wait: Wait) -> Text {
  until = clock.time_text(clock.wrap(wait.from + wait.minutes))
  "A player who comes at {clock.time_text(wait.from)} waits until {until}"
}

pub const wait_proviso =
  "Every wait supposes that the next day has the same conditions, and can be longer if they change."

pub fn wait_length(minutes: Int) -> Text {
  if minutes == 0 { "No wait" } else { clock.length_text(minutes) }
}

pub fn combination(town: Town, holding: Combination) -> Text {
  if holding.is_empty() { return "Ordinary day" }
  holding.map(id => condition_name(town, id)).join(" + ")
}

pub fn spans(spans: [clock.Span]) -> Text { spans.map(span => span.text()).join(", ") }

pub fn lane(town: Town, lane: Lane) -> Text {
  owner = person_name(town, lane.person)
  id = lane.condition else return "{owner}, usual day"
  "{owner}, {condition_name(town, id)}"
}

// As in "Snow never with Rain".
pub fn rule(town: Town, rule: Rule) -> Text {
  "{condition_name(town, rule.condition)} {rule.bond.label} {condition_name(town, rule.other)}"
}

pub fn breach(town: Town, broken: Rule) -> Text {
  (subject, other) = (condition_name(town, broken.condition), condition_name(town, broken.other))
  how = if broken.bond == :never_with { "never comes with" } else { "comes only with" }
  "This day can't happen, since {subject} {how} {other}."
}

pub table excuse(excuse: Excuse) -> Str {
  :cannot_happen => "On a day that can't happen"
  :not_on_offer  => "The quest isn't on offer"
  :closed        => "The shop is closed"
}

pub fn refusal(town: Town, why: Refusal) -> Text {
  match why {
    :missing_part => "That isn't in the town any more."
    :too_many_conditions => "A town can have {max_conditions} conditions at most."
    :needed_by(quest) => "That's needed by “{quest}”. Change or delete the quest first."
    :named_by(settings) => "That's named by {mentions(town, settings)}. Change that first."
    :repeated_rule(earlier) => "That repeats the rule “{rule(town, earlier)}”."
    :rule_about_itself => "A rule has to be between two different conditions."
    :needed_and_ruled_out => "A quest can't both need a condition and rule it out."
    :not_a_shop => "Only a shop can be closed."
    :needs_a_place => "Only an Away block can do without a place. Add a place to the map first."
    :away_at_a_place => "An Away block can't have a place."
  }
}

fn mentions(town: Town, mentions: Mentions) -> Text {
  listed(
    mentions.rules.map(it => "the rule “{rule(town, it)}”")
      + mentions.quests.map(name => "the quest “{name}”")
      + mentions.shops.map(name => "the shop “{name}”")
  )
}

pub const changed_elsewhere = "The town was changed in another tab. Check it, and try again."

pub fn blocks_deleted(count: Int) -> Text {
  "That deleted {count.with_noun("block", "blocks")}. You can undo it."
}

pub fn cause(town: Town, cause: Cause) -> Text {
  needs = listed(cause.needs.map(id => condition_name(town, id)))
  lacks = cause.lacks.map(id => condition_name(town, id)).join(" or ")
  match (cause.needs.is_empty(), cause.lacks.is_empty()) {
    (true, true) => "Whatever the conditions"
    (false, true) => "On every day with {needs}"
    (true, false) => "On every day without {lacks}"
    (false, false) => "On every day with {needs}, but not {lacks}"
  }
}
