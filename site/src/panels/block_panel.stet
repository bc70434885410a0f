// The panel for the block that's picked.
import ../rules/defaults
import ../rules/parts { Activity, Block }
import ../state/document
import ../state/selection { change_block }
import ../views/symbols { ActivityIcon }
import ../views/words
import ./controls { Panel, SpanForm }

pub view BlockPanel(block: Block) {
  <Panel title={words.lane(document.town, block.lane)}>
    <div class="segmented" role="group" aria-label="Activity">
      for activity in Activity.all {
        <button
          aria-pressed={block.activity == activity}
          on.click={change_block(block, defaults.with_activity(document.town, block, activity))}
        >
          <ActivityIcon activity={activity}/>{activity.label}
        </button>
      }
    </div>
    if block.place is some(id) {
      <label>
        "Place"
        <select value={id} on.change={change_block(block, Block { ..block, place: value })}>
          for place in document.town.places { <option value={place.id}>{place.name}</option> }
        </select>
      </label>
    } else {
      <p class="muted">
        "They're off the map for all of this time. It holds as much of the walk to their next place as fits, and they walk the rest when they're back."
      </p>
    }
    <SpanForm
      key={block.lane}
      span={block.span}
      on.set={change_block(block, Block { ..block, span: value })}
    />
  </Panel>
}
