// The panels for the block that's picked, and for a new one that isn't laid down yet.
import ../rules/clock { Span }
import ../rules/defaults
import ../rules/parts { Activity, Block }
import ../state/document
import ../state/editing { change_block }
import ../state/selection
import ../views/symbols { ActivityIcon }
import ../views/words
import ./controls { Panel, SpanForm }

pub view BlockPanel(block: Block) {
  <Panel title={words.lane(document.town, block.lane)}>
    <ActivityAndPlace block={block} on.choose={change_block(block, value)}/>
    <SpanForm
      key={block.lane}
      span={block.span}
      on.set={change_block(block, Block { ..block, span: value })}
    />
  </Panel>
}

pub view NewBlockPanel(block: Block) {
  // The focus would be lost with this panel.
  fn lay(span: Span) {
    if editing.lay_block(Block { ..block, span }) { selection.focus_block() }
  }

  <Panel title={words.lane(document.town, block.lane)}>
    <p class="alert" role="status">
      "This block isn't added yet. Set times lays it down over whatever is at those times, as one step to undo."
    </p>
    <ActivityAndPlace block={block} on.choose={editing.revise_new_block(value)}/>
    <SpanForm span={block.span} is_set={false} on.set={lay(value)}/>
  </Panel>
}

view ActivityAndPlace(block: Block, on.choose: Block) {
  <div class="segmented" role="group" aria-label="Activity">
    for activity in Activity.all {
      <button
        aria-pressed={block.activity == activity}
        on.click={on.choose(defaults.with_activity(document.town, block, activity))}
      >
        <ActivityIcon activity={activity}/>{activity.label}
      </button>
    }
  </div>
  if block.place is some(id) {
    <label>
      "Place"
      <select value={id} on.change={on.choose(Block { ..block, place: value })}>
        for place in document.town.places { <option value={place.id}>{place.name}</option> }
      </select>
    </label>
  } else {
    <p class="muted">
      "They're off the map for all of this time. It holds as much of the walk to their next place as fits, and they walk the rest when they're back."
    </p>
  }
}
