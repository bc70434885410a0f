// The panel for the person who's picked.
import ../rules/attendance { attendance }
import ../rules/parts { Person }
import ../state/document
import ../state/preview
import ../state/spotlight
import ../views/words
import ./controls { Facts, NameField, Panel }

pub view PersonPanel(person: Person) {
  live is_alone = spotlight.only_person == person.id

  <Panel title={person.name}>
    <div class="pair">
      <label>
        "Name"
        <NameField id="name" text={person.name} on.rename={save(Person { ..person, name: value })}/>
      </label>
      <label>
        "Color"
        <input
          type="range"
          min="0"
          max="359"
          style.accent-color="hsl({person.hue} 55% 38%)"
          value={person.hue}
          on.change={save(Person { ..person, hue: value })}
        />
      </label>
    </div>
    match attendance(person.id, document.drafted, preview.holding, preview.days) {
      :in_town(day) => {
        <Facts label="Their day" lines={day.legs().map(leg => words.leg(document.town, day, leg))}/>
      }
      :away_all_day => <Facts label="Their day" lines={[words.away_all_day]}/>
      :no_blocks => {}
    }
    <button class="small" on.click={spotlight.show_only(if @is_alone { none } else { person.id })}>
      if @is_alone { "Show everyone" } else { "Show just {person.name}" }
    </button>
    <p class="muted">
      "A walk eats into the block that it leads to. To have {person.name} arrive on time, leave a gap before the block. Time away holds only as much of a walk as fits in it."
    </p>
  </Panel>
}

fn save(person: Person) { document.change(town => town.put_person(person)) }
