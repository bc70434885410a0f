// The timeline's rows for the townsfolk, which show each day as it really goes.
import icons { Icon }
import ../rules/attendance { attendance }
import ../rules/clock
import ../rules/day { Day }
import ../rules/parts { Person }
import ../state/document
import ../state/editing
import ../state/preview
import ../state/selection
import ../state/spotlight
import ./heading { Heading }
import ./lanes { Lanes }
import ./strip { Bar }
import ./symbols { ActivityIcon, Token }
import ./words

pub view People() {
  <section class="people" aria-label="Townsfolk">
    <Heading title="Townsfolk" adds="a person" figure="On the road" on.add={editing.add_person()}>
      <li><i class="sleep"></i>"Sleep"</li>
      <li><i class="work"></i>"Work"</li>
      <li><i class="wander"></i>"Wander"</li>
      <li><i class="away"></i>"Away"</li>
      <li><i class="free"></i>"Free time"</li>
      <li><i class="walk"></i>"Walking, and at neither end"</li>
    </Heading>
    for person in document.town.people {
      if (spotlight.only_person else person.id) == person.id { <PersonRow person={person}/> }
    }
    if document.town.people.is_empty() { <p class="remark">"Add a person, to give them a day."</p> }
  </section>
}

// In a large town, this brings the shops and the encounters up under the lanes that are being
// dragged on.
pub view PeopleFilter() {
  <select
    aria-label="People to show"
    value={spotlight.only_person}
    on.change={spotlight.show_only(value)}
  >
    <option value="">"Everyone"</option>
    for person in document.town.people { <option value={person.id}>"Just {person.name}"</option> }
  </select>
}

view PersonRow(person: Person) {
  is_unfolded = spotlight.unfolded == person.id

  <div class="line person" id="person-{person.id}">
    <div class="name">
      <button
        class="plain"
        aria-expanded={is_unfolded}
        on.click={selection.toggle_person(person.id)}
        on.keydown={selection.pick_at_delete(:person(person.id), event)}
      >
        <Token person={person}/><span>{person.name}</span><Icon name={icons.chevron_right}/>
      </button>
    </div>
    match attendance(person.id, document.drafted, preview.holding, preview.days) {
      :in_town(day) => {
        <div
          class="strip"
          role="presentation"
          on.click={if not is_unfolded { selection.toggle_person(person.id) }}
        >
          <Legs day={day}/>
        </div>
        <div class="figure">{clock.length_text(day.minutes_on_the_road())}</div>
      }
      :away_all_day => <div class="strip">
        <Bar span={clock.whole_day} kind="away" label={words.away_all_day}>
          <ActivityIcon activity={:away}/>{words.away_all_day}
        </Bar>
      </div>
      :no_blocks => <div class="strip">
        <p class="remark">"Out of town, with no blocks on such a day"</p>
      </div>
    }
  </div>
  if is_unfolded { <Lanes person={person}/> }
}

view Legs(day: Day) {
  for leg in day.legs() key leg.span.start {
    label = words.leg(document.town, day, leg)
    if leg.stop is some(stop) and stop.activity is some(activity) {
      <Bar span={leg.span} kind={symbols.class_of(activity)} label={label}>
        <ActivityIcon activity={activity}/>{words.whereabouts(document.town, stop.place)}
      </Bar>
    } else {
      <Bar span={leg.span} kind={if leg.stop is none { "walk" } else { "free" }} label={label}/>
    }
  }
}
