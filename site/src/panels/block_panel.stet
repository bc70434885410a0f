// The panel for the block that's picked.
import ../rules/clock { Span }
import ../rules/defaults
import ../rules/parts { Activity, Block }
import ../state/document
import ../state/editing
import ../state/selection
import ../views/symbols { ActivityIcon }
import ../views/words
import ./controls { Panel, SpanForm }

// A new block isn't in the town until Set times lays it down.
pub view BlockPanel(block: Block, is_new: Bool = false) {
  fn choose(to: Block) {
    if is_new { editing.revise_new_block(to) } else { editing.change_block(block, to) }
  }

  fn set_times(span: Span) {
    if not is_new { return editing.change_block(block, Block { ..block, span }) }

    // A block that's laid down gets a fresh panel, and the focus would be lost with this one.
    if editing.lay_block(Block { ..block, span }) { selection.focus_block() }
  }

  <Panel title={words.lane(document.town, block.lane)}>
    if is_new {
      <p class="alert" role="status">
        "This block isn't added yet. Set times lays it down over whatever is at those times, as one step to undo."
      </p>
    }
    <ActivityAndPlace block={block} on.choose={choose(value)}/>
    <SpanForm key={block.lane} span={block.span} is_suggestion={is_new} on.set={set_times(value)}/>
  </Panel>
}

view ActivityAndPlace(block: Block, on.choose: Block) {
  <div class="segmented" role="group" aria-label="Activity">
    for activity in Activity.all {
      <button
        aria-pressed={block.activity == activity}
        on.click={on.choose(defaults.with_activity(document.town, block, activity))}
      >
        <ActivityIcon activity={activity}/>{activity.label}
      </button>
    }
  </div>
  if block.place is some(id) {
    <label>
      "Place"
      <select value={id} on.change={on.choose(Block { ..block, place: value })}>
        for place in document.town.places { <option value={place.id}>{place.name}</option> }
      </select>
    </label>
  } else {
    <p class="muted">
      "They're off the map for all of this time. It holds as much of the walk to their next place as fits, and they walk the rest when they're back."
    </p>
  }
}
