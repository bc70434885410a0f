// The panel for the place that's picked.
import ../rules/clock
import ../rules/day
import ../rules/defaults
import ../rules/parts { Id, Place, PlaceKind }
import ../state/document
import ./controls { NameField, Panel, SpanForm }

pub view PlacePanel(place: Place) {
  <Panel title={place.name}>
    <div class="pair">
      <label>
        "Name"
        <NameField id="name" text={place.name} on.rename={save(Place { ..place, name: value })}/>
      </label>
      <label>
        "Looks like"
        <select value={place.kind} on.change={save(Place { ..place, kind: value })}>
          for kind in PlaceKind.all { <option value={kind.name}>{kind.label}</option> }
        </select>
      </label>
    </div>
    <label>
      <input
        type="checkbox"
        role="switch"
        checked={place.hours is not none}
        on.change={save(Place {
          ..place,
          hours: if checked { defaults.opening_hours } else { none },
          closed_in: [],
        })}
      />
      "A shop, with opening hours"
    </label>
    if place.hours is some(hours) {
      <SpanForm span={hours} on.set={save(Place { ..place, hours: value })}/>
      if not document.town.conditions.is_empty() { <Closings shop={place}/> }
    }
    <Walks place={place}/>
  </Panel>
}

view Closings(shop: Place) {
  fn set_closed(condition: Id, is_closed: Bool) {
    others = shop.closed_in.filter(id => id != condition)
    save(Place { ..shop, closed_in: if is_closed { others + [condition] } else { others } })
  }

  <fieldset class="closings">
    <legend>"Closed all day in"</legend>
    for condition in document.town.conditions {
      <label>
        <input
          type="checkbox"
          aria-label="Closed in {condition.name}"
          checked={shop.closed_in.has(condition.id)}
          on.change={set_closed(condition.id, checked)}
        />
        {condition.name}
      </label>
    }
  </fieldset>
}

view Walks(place: Place) {
  live walks = document.drafted.places
    .filter(other => other.id != place.id)
    .map(other => (day.walk_between(document.drafted, place.id, other.id), other.name))
    .sorted()

  <ul class="walks" aria-label="Walks from here">
    for index, walk in @walks key index {
      (minutes, name) = walk
      <li><b>{clock.length_text(minutes)}</b>" to {name}"</li>
    }
  </ul>
}

fn save(place: Place) { document.change(town => town.put_place(place)) }
