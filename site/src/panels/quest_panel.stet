// The panel for the quest that's picked.
import text_search
import widgets/combobox { MultiSelect, Option }
import widgets/toasts
import ../rules/clock
import ../rules/parts { Alertness, Person, Quest, Stance }
import ../state/document
import ../state/preview
import ../views/words
import ./controls { Facts, NameField, Panel }

pub view QuestPanel(quest: Quest) {
  <Panel title={quest.name}>
    <div class="pair">
      <label>
        "Name"
        <NameField id="name" text={quest.name} on.rename={save(Quest { ..quest, name: value })}/>
      </label>
      <label>
        "Minutes needed"
        <input
          inputmode="numeric"
          value={quest.minutes}
          on.change={save(Quest { ..quest, minutes: value })}
        />
      </label>
    </div>
    <Cast quest={quest}/>
    <div class="pair">
      <label>
        "Where"
        <select value={quest.place} on.change={save(Quest { ..quest, place: value })}>
          <option value="">"Anywhere"</option>
          for place in document.town.places { <option value={place.id}>{place.name}</option> }
        </select>
      </label>
      <label>
        "They must be"
        <select value={quest.alertness} on.change={save(Quest { ..quest, alertness: value })}>
          for choice in Alertness.all { <option value={choice.name}>{choice.label}</option> }
        </select>
      </label>
    </div>
    <label>
      <input
        type="checkbox"
        role="switch"
        checked={quest.is_alone}
        on.change={save(Quest { ..quest, is_alone: checked })}
      />
      "Alone, with nobody else there"
    </label>
    if not document.town.conditions.is_empty() { <Offer quest={quest}/> }
    <WaitLimit quest={quest}/>
    if document.town.quests.find(quest) is some(index)
        and preview.forecast.outcomes[index] is :possible(windows, wait) {
      waits: List<Text> = if wait.minutes > 0 { [words.wait(wait)] } else { [] }
      <Facts label="When it's possible" lines={waits + windows.map(words.window)}/>
    }
  </Panel>
}

view Offer(quest: Quest) {
  <fieldset class="offer">
    <legend>"When it's on offer"</legend>
    for condition in document.town.conditions {
      <label>
        <span>{condition.name}</span>
        <select
          aria-label="{condition.name}, for this quest"
          value={quest.stance_on(condition.id)}
          on.change={save(quest.with_stance(condition.id, value))}
        >
          for stance in Stance.all { <option value={stance.name}>{stance.label}</option> }
        </select>
      </label>
    }
  </fieldset>
}

view WaitLimit(quest: Quest) {
  fn set_limit(typed: Str) {
    wait_limit = clock.parse_length(typed)
    if wait_limit is none and not typed.is_blank() {
      return toasts.show(
        "Write a wait from 0 to 23 h 59 min, such as 90 min or 2 h 30 min. Leave it blank for no limit.",
        kind: :warning,
      )
    }

    save(Quest { ..quest, wait_limit })
  }

  <label class="wait-limit">
    "Longest acceptable wait"
    <input
      autocomplete="off"
      placeholder="Any, or say 2 h 30 min"
      value={if quest.wait_limit is some(limit) { clock.length_text(limit) } else { "" }}
      on.change={set_limit(value)}
    />
  </label>
}

view Cast(quest: Quest) {
  var typed = ""
  live chosen = quest.cast.filter_map(id => option_for(try document.town.person(id)))
  live offered =
    document.town.people.filter(person => text_search.contains(person.name, @typed)).map(option_for)

  <div class="cast">
    <label for="cast">"Cast"</label>
    <MultiSelect
      id="cast"
      placeholder="Add someone"
      chosen={@chosen}
      options={@offered}
      on.search={@typed = value}
      on.change={save(Quest { ..quest, cast: value.filter_map(option => option.value.to_int()) })}
    />
  </div>
}

fn option_for(person: Person) -> Option { Option { value: "{person.id}", label: person.name } }

fn save(quest: Quest) { document.change(town => town.put_quest(quest)) }
