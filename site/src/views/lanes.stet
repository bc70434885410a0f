// The day strips that a person's blocks are dragged on: their usual day, and one for each
// condition.
import icons { Icon }
import ../rules/defaults
import ../rules/parts { Block, Lane, Person }
import ../state/block_drag
import ../state/document
import ../state/editing
import ../state/preview
import ./blocks { BlockButton, BlockFace }
import ./strip { Bar }
import ./symbols { ConditionIcon }

pub view Lanes(person: Person) {
  <div
    class="lanes"
    role="group"
    aria-label="{person.name}'s routine"
    tabindex="-1"
    on.touchmove={if document.draft is not none { event.prevent_default() }}
  >
    <LaneRow lane={Lane { person: person.id }} name="Usual day">
      <Icon name={icons.repeat}/>
    </LaneRow>
    for condition in document.town.conditions {
      <LaneRow lane={Lane { person: person.id, condition: condition.id }} name={condition.name}>
        <ConditionIcon kind={condition.kind}/>
      </LaneRow>
    }
  </div>
}

view LaneRow(lane: Lane, name: Str, children: view()) {
  live own = document.town.blocks_in(lane)
  live is_off = lane.condition is some(id) and not preview.holding.has(id)
  live held: Block? = if document.draft is some(:block(_, to)) and to.lane == lane {
    to
  } else {
    none
  }

  fn draw(press: PointerEvent) {
    if not press.target_is_self { return }
    block_drag.begin(defaults.block(document.town, lane) else return, none, press)
  }

  <div class="line lane" id="lane-{lane.condition else 0}" class.off={@is_off}>
    <div class="name">children()<span>{name}</span></div>
    <div
      class="strip"
      class.dragged={@held is not none}
      role="group"
      aria-label="{name} blocks"
      on.pointerdown={draw(event)}
    >
      for block in @own key block.span.start { <BlockButton block={block}/> }
      if @held is some(held) {
        <DraftBars held={held}/>
      } else if @own.is_empty() {
        <p class="remark">"Drag here to add a block"</p>
      }
    </div>
    <div class="figure">
      if @held is some(held) {
        <strong>{held.span.text()}</strong>
      } else {
        <button
          class="ghost small"
          aria-label="Add a block to {name}"
          on.click={editing.add_block(lane)}
        >
          <Icon name={icons.plus}/>"Block"
        </button>
      }
    </div>
  </div>
}

// These stand in for the lane's buttons during a drag. The buttons are only hidden, since a finger
// loses its drag if the element that it came down on is removed.
view DraftBars(held: Block) {
  for block in document.drafted.blocks_in(held.lane) key block.span.start {
    <Bar span={block.span} kind={symbols.class_of(block.activity)} label={block.span.text()}>
      <BlockFace block={block}/>
    </Bar>
  }
  <Bar span={held.span} kind="held" label={held.span.text()}/>
}
