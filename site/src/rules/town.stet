// A town, and every change that can be made to one. Each `put` adds a thing, or replaces the one
// that has its id.
import json { Json }
import ./clock
import ./painting { clash, paint }
import ./parts { Block, Condition, Id, Lane, Person, Place, Point, Quest, Rule }

// Each condition doubles the number of days that have to be worked out.
pub const max_conditions = 6

pub type Crossing = Int where 1 <= it <= 600, "must be from 1 to 600 minutes"

// The settings that name a condition.
pub data Mentions { rules: List<Rule>, quests: List<Text>, shops: List<Text> }

pub type Refusal =
  | missing_part
  | too_many_conditions
  | needed_by(quest: Text)
  | named_by(Mentions)
  | repeated_rule(earlier: Rule)
  | rule_about_itself
  | needed_and_ruled_out
  | not_a_shop
  | needs_a_place
  | away_at_a_place

pub type Town {
  pub readonly name: Text,
  // How many minutes it takes to walk from one side of the map to the other.
  pub readonly crossing: Crossing,
  pub readonly places: List<Place>,
  pub readonly people: List<Person>,
  // Where two overrides cover the same minute, the later condition wins.
  pub readonly conditions: List<Condition>,
  pub readonly blocks: List<Block>,
  pub readonly quests: List<Quest>,
  pub readonly rules: List<Rule> = [],
}
  claim @conditions.size <= max_conditions
  // No lane has two blocks at once.
  // allow(slow-guard): A town is made by hand, and has hundreds of blocks at most.
  claim every i, a in @blocks {
    every j, b in @blocks { i == j or not clash(a, b) }
  }
  // No two things of a kind share an id.
  // allow(slow-guard): It has fewer still of everything else.
  claim (every i, a in @places {
    every j, b in @places { i == j or a.id != b.id }
  })
    and (every i, a in @people {
      every j, b in @people { i == j or a.id != b.id }
    })
    and (every i, a in @conditions {
      every j, b in @conditions { i == j or a.id != b.id }
    })
    and (every i, a in @quests {
      every j, b in @quests { i == j or a.id != b.id }
    })
  // No block or quest refers to something that isn't there.
  // allow(slow-guard): These lists are short too.
  claim every block in @blocks {
    (block.place is none or @places.any(place => block.place == place.id))
      and @people.any(person => person.id == block.lane.person)
      and if block.lane.condition is some(id) { @conditions.any(condition => condition.id == id) }
  }
  // allow(slow-guard): So are these.
  claim every quest in @quests {
    quest.cast.all(id => @people.any(person => person.id == id))
      and if quest.place is some(id) { @places.any(place => place.id == id) }
  }
  // An Away block has no place, and every other block has one.
  // allow(slow-guard): It looks at each block once.
  claim every block in @blocks { (block.place is none) == (block.activity == :away) }
  // A quest's offer names only the town's conditions, and doesn't both need and rule out one.
  // allow(slow-guard): There are six conditions at most.
  claim every quest in @quests {
    quest.needs.all(id => @conditions.any(condition => condition.id == id))
      and quest.rules_out.all(id => @conditions.any(condition => condition.id == id))
      and not quest.needs.any(id => quest.rules_out.has(id))
  }
  // Only a shop is ever closed, and only in the town's conditions.
  // allow(slow-guard): There are six conditions at most.
  claim every place in @places {
    (place.hours is not none or place.closed_in.is_empty())
      and place.closed_in.all(id => @conditions.any(condition => condition.id == id))
  }
  // Each rule is between two of the town's conditions, and none is there twice.
  // allow(slow-guard): Six conditions have 45 rules at most.
  claim every rule in @rules {
    rule.condition != rule.other
      and @conditions.any(condition => condition.id == rule.condition)
      and @conditions.any(condition => condition.id == rule.other)
  }
  // allow(slow-guard): The same goes for this.
  claim every i, a in @rules {
    every j, b in @rules { i == j or not a.repeats(b) }
  }

pub Town is Json

pub fn Town.new(name: Str) -> Town {
  Town { name, crossing: 60, places: [], people: [], conditions: [], blocks: [], quests: [] }
}

// The Town's own claim says this by way of `clash`, which painting uses too. This doesn't.
pub proof fn no_lane_has_two_blocks_at_once(town: Town, minute: clock.Minute) {
  claim every i, a in town.blocks {
    every j, b in town.blocks {
      if a.lane == b.lane and a.span.has(minute) and b.span.has(minute) { i == j }
    }
  }
}

// The claims below say when a change is refused by way of the lookups, so those need their own.
spec fn is_found<T: Equal>(found: read T?, things: [T], id: Id, id_of: fn(T) -> Id) -> Bool {
  match found {
    some(thing) => things.has(thing) and id_of(thing) == id
    none => not things.any(thing => id_of(thing) == id)
  }
}

pub fn Town.place(self, id: Id) -> read Place? {
  claim is_found(result, @places, id, it => it.id)

  @places.first_where(place => place.id == id)
}

pub fn Town.person(self, id: Id) -> read Person? {
  claim is_found(result, @people, id, it => it.id)

  @people.first_where(person => person.id == id)
}

pub fn Town.quest(self, id: Id) -> read Quest? {
  claim is_found(result, @quests, id, it => it.id)

  @quests.first_where(quest => quest.id == id)
}

pub fn Town.condition(self, id: Id) -> read Condition? {
  claim is_found(result, @conditions, id, it => it.id)

  @conditions.first_where(condition => condition.id == id)
}

fn Town.has_conditions(self, ids: [Id]) -> Bool { ids.all(id => @condition(id) is not none) }

pub fn Town.blocks_in(self, lane: Lane) -> List<Block> {
  @blocks.filter(block => block.lane == lane).sorted_by(block => block.span.start)
}

// An id that nothing in the town has.
pub fn Town.new_id(self) -> Id {
  claim @place(result) is none and @person(result) is none
  claim @condition(result) is none and @quest(result) is none

  ids = @places.map(it => it.id)
    + @people.map(it => it.id)
    + @conditions.map(it => it.id)
    + @quests.map(it => it.id)

  // A file can have any ids, even the largest that there is.
  var id = (ids.max() else 0).checked_add(1) else 1
  while ids.has(id) { id += 1 }
  id
}

// Whether it's the same town to a designer. Nothing shows the order of its blocks, or of the
// conditions that a shop or a quest names, and an edit can change those and nothing else.
pub fn Town.is_like(self, other: Town) -> Bool {
  // The harm would be a real change that's taken for none, and so is never saved.
  claim if result {
    other == Town { ..self, places: other.places, blocks: other.blocks, quests: other.quests }
      and (every block: Block { @blocks.has(block) == other.blocks.has(block) })
      and other.places.size == @places.size
      and (every index, place in @places {
        place.with_conditions_sorted() == other.places[index].with_conditions_sorted()
      })
      and other.quests.size == @quests.size
      and (every index, quest in @quests {
        quest.with_conditions_sorted() == other.quests[index].with_conditions_sorted()
      })
  }

  claim if other == Town { ..self, blocks: other.blocks }
      and is_permutation(@blocks, other.blocks) {
    result
  }

  (@name == other.name and @crossing == other.crossing and @rules == other.rules)
    and (@people == other.people and @conditions == other.conditions)
    and @places.map(it => it.with_conditions_sorted())
      == other.places.map(it => it.with_conditions_sorted())
    and @quests.map(it => it.with_conditions_sorted())
      == other.quests.map(it => it.with_conditions_sorted())
    and Set.of(@blocks) == Set.of(other.blocks)
}

pub fn Town.rename(edit self, name: Str) {
  claim self == Town { ..old self, name: @name } and @name == name

  @name = name
}

pub fn Town.set_crossing(edit self, minutes: Crossing) {
  claim self == Town { ..old self, crossing: minutes }

  @crossing = minutes
}

// The thing takes the place of the one that has its id, or else goes last. No other moves.
spec fn is_put<T: Exact>(before: [T], after: [T], thing: T, id_of: fn(T) -> Id) -> Bool {
  if not before.any(other => id_of(other) == id_of(thing)) {
    return identical(after, before + [thing])
  }

  after.size == before.size and every index, other in before {
    identical(after[index], if id_of(other) == id_of(thing) { thing } else { other })
  }
}

pub fn Town.put_place(edit self, place: Place) {
  claim succeeds
    == place.closed_in.all(id => place.hours is not none and @condition(id) is not none)
  claim self == Town { ..old self, places: @places }
  claim if fails { self == old self } else { is_put(old @places, @places, place, it => it.id) }

  if not @has_conditions(place.closed_in) { fail Refusal.missing_part }
  if place.hours is none and not place.closed_in.is_empty() { fail Refusal.not_a_shop }
  match @places.find_where(other => other.id == place.id) {
    some(index) => @places[index] = place
    none => @places.push(place)
  }
}

pub fn Town.move_place(edit self, id: Id, to: Point) {
  claim self == Town { ..old self, places: @places }
  claim match old @place(id) {
    some(was) => succeeds and is_put(old @places, @places, Place { ..was, at: to }, it => it.id)
    none => fails and self == old self
  }

  place = @place(id) else fail Refusal.missing_part
  @put_place(Place { ..place, at: to })
}

pub fn Town.put_person(edit self, person: Person) {
  claim self == Town { ..old self, people: @people }
  claim is_put(old @people, @people, person, it => it.id)

  match @people.find_where(other => other.id == person.id) {
    some(index) => @people[index] = person
    none => @people.push(person)
  }
}

pub fn Town.put_condition(edit self, condition: Condition) {
  claim fails == (old @conditions.size == max_conditions and old @condition(condition.id) is none)
  claim self == Town { ..old self, conditions: @conditions }
  claim if fails {
    self == old self
  } else {
    is_put(old @conditions, @conditions, condition, it => it.id)
  }

  match @conditions.find_where(other => other.id == condition.id) {
    some(index) => @conditions[index] = condition
    none if @conditions.size == max_conditions => fail Refusal.too_many_conditions
    none => @conditions.push(condition)
  }
}

pub fn Town.put_quest(edit self, quest: Quest) {
  claim succeeds
    == (quest.cast.all(id => @person(id) is not none)
      and quest.needs.all(id => @condition(id) is not none and not quest.rules_out.has(id))
      and quest.rules_out.all(id => @condition(id) is not none)
      and if quest.place is some(id) { @place(id) is not none })
  claim self == Town { ..old self, quests: @quests }
  claim if fails { self == old self } else { is_put(old @quests, @quests, quest, it => it.id) }

  if quest.cast.any(id => @person(id) is none) { fail Refusal.missing_part }
  if quest.place is some(id) and @place(id) is none { fail Refusal.missing_part }
  if not @has_conditions(quest.needs) or not @has_conditions(quest.rules_out) {
    fail Refusal.missing_part
  }

  if quest.needs.any(id => quest.rules_out.has(id)) { fail Refusal.needed_and_ruled_out }
  match @quests.find_where(other => other.id == quest.id) {
    some(index) => @quests[index] = quest
    none => @quests.push(quest)
  }
}

pub fn Town.add_rule(edit self, rule: Rule) {
  spec turned = Rule { condition: rule.other, bond: :never_with, other: rule.condition }
  claim succeeds
    == (rule.condition != rule.other
      and @condition(rule.condition) is not none
      and @condition(rule.other) is not none
      and not old @rules.has(rule)
      and not (rule.bond == :never_with and old @rules.has(turned)))
  claim self == if fails { old self } else { Town { ..old self, rules: old @rules + [rule] } }

  if @condition(rule.condition) is none or @condition(rule.other) is none {
    fail Refusal.missing_part
  }

  if rule.condition == rule.other { fail Refusal.rule_about_itself }
  if @rules.first_where(it => rule.repeats(it)) is some(earlier) {
    fail Refusal.repeated_rule(earlier)
  }

  @rules.push(rule)
}

pub fn Town.remove_rule(edit self, rule: Rule) {
  claim self == Town { ..old self, rules: old @rules.filter(other => other != rule) }

  @rules.retain(other => other != rule)
}

pub fn Town.has_parts_for(self, block: Block) -> Bool {
  // A block is never refused if all that it names is in the town.
  claim result
    == ((block.place is none or @places.any(it => block.place == it.id))
      and @people.any(it => it.id == block.lane.person)
      and (block.lane.condition is none or @conditions.any(it => block.lane.condition == it.id)))

  (if block.place is some(id) { @place(id) is not none } else { true })
    and @person(block.lane.person) is not none
    and if block.lane.condition is some(id) { @condition(id) is not none } else { true }
}

spec fn Town.can_hold(self, block: Block) -> Bool {
  @has_parts_for(block) and (block.place is none) == (block.activity == :away)
}

pub fn Town.check_block(self, block: Block) {
  if not @has_parts_for(block) { fail Refusal.missing_part }
  if block.activity != :away and block.place is none { fail Refusal.needs_a_place }
  if block.activity == :away and block.place is not none { fail Refusal.away_at_a_place }
}

// Adds a block, which takes its time away from any others in its lane.
pub fn Town.paint(edit self, block: Block) {
  claim succeeds == old @can_hold(block)
  claim self
    == if fails { old self } else { Town { ..old self, blocks: paint(old @blocks, block) } }

  @check_block(block)
  @blocks = paint(@blocks, block)
}

pub fn Town.replace_block(edit self, from: Block, to: Block) {
  claim succeeds == (old @blocks.has(from) and old @can_hold(to))
  claim self
    == if fails {
      old self
    } else {
      Town { ..old self, blocks: paint(old @blocks.filter(other => other != from), to) }
    }

  if not @blocks.has(from) { fail Refusal.missing_part }
  @check_block(to)
  @remove_block(from)
  @paint(to)
}

pub fn Town.remove_block(edit self, block: Block) {
  claim self == Town { ..old self, blocks: old @blocks.filter(other => other != block) }

  @blocks.retain(other => other != block)
}

// Quietly changing a quest could make an impossible one look fine, so what it needs can't go.
pub fn Town.remove_place(edit self, id: Id) {
  claim fails == old @quests.any(quest => quest.place == id)
  claim self
    == if fails {
      old self
    } else {
      Town {
        ..old self,
        places: old @places.filter(place => place.id != id),
        blocks: old @blocks.filter(block => block.place != id),
      }
    }

  claim every block in old @blocks {
    if block.activity == :away { @blocks.has(block) }
  }

  if @quests.first_where(it => it.place == id) is some(quest) { fail Refusal.needed_by(quest.name) }
  @blocks.retain(block => block.place != id)
  @places.retain(place => place.id != id)
}

pub fn Town.remove_person(edit self, id: Id) {
  claim fails == old @quests.any(quest => quest.cast.has(id))
  claim self
    == if fails {
      old self
    } else {
      Town {
        ..old self,
        people: old @people.filter(person => person.id != id),
        blocks: old @blocks.filter(block => block.lane.person != id),
      }
    }

  if @quests.first_where(it => it.cast.has(id)) is some(quest) {
    fail Refusal.needed_by(quest.name)
  }

  @blocks.retain(block => block.lane.person != id)
  @people.retain(person => person.id != id)
}

// Quietly dropping a setting would change which flaws are problems, so what one names can't go.
pub fn Town.remove_condition(edit self, id: Id) {
  claim fails
    == (old @rules.any(rule => rule.condition == id or rule.other == id)
      or old @quests.any(quest => quest.needs.has(id) or quest.rules_out.has(id))
      or old @places.any(place => place.closed_in.has(id)))
  claim self
    == if fails {
      old self
    } else {
      Town {
        ..old self,
        conditions: old @conditions.filter(condition => condition.id != id),
        blocks: old @blocks.filter(block => block.lane.condition != id),
      }
    }

  rules = @rules.filter(rule => rule.names(id))
  quests = @quests.filter(quest => quest.stance_on(id) != :neither).map(quest => quest.name)
  shops = @places.filter(place => place.closed_in.has(id)).map(place => place.name)
  if not (rules.is_empty() and quests.is_empty() and shops.is_empty()) {
    fail Refusal.named_by(Mentions { rules, quests, shops })
  }

  @blocks.retain(block => block.lane.condition != id)
  @conditions.retain(condition => condition.id != id)
}

pub fn Town.remove_quest(edit self, id: Id) {
  claim self == Town { ..old self, quests: old @quests.filter(quest => quest.id != id) }

  @quests.retain(quest => quest.id != id)
}

pub fn Town.move_condition(edit self, id: Id, to: Size) {
  claim fails == (old @condition(id) is none)
  claim self == Town { ..old self, conditions: @conditions }
  claim if succeeds {
    old @condition(id) == @conditions[min(to, @conditions.size - 1)]
  }

  // Which of any two other conditions wins is as it was.
  claim match old @conditions.find_where(it => it.id == id) {
    some(from) =>
      @conditions.without(min(to, @conditions.size - 1)) == old @conditions.without(from)
    none => self == old self
  }

  from = @conditions.find_where(condition => condition.id == id) else fail Refusal.missing_part
  moved = @conditions.remove(from)
  @conditions.insert(min(to, @conditions.size), moved)
}
