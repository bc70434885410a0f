// A block on a lane, which can be picked, grabbed by its middle or its edges, or moved by the keys.
import ../rules/parts { Block }
import ../rules/reshaping { Handle }
import ../state/block_drag
import ../state/document
import ../state/editing
import ../state/selection
import ./strip
import ./symbols { ActivityIcon }
import ./words

pub view BlockButton(block: Block) {
  live is_selected = selection.subject == :block(block)
  live label = "{words.doing(document.town, block.activity, block.place)}, {block.span.text()}"

  fn grab(handle: Handle, press: PointerEvent) {
    press.stop_propagation()
    block_drag.begin(block, handle, press)
  }

  for piece in strip.pieces(block.span) key piece.has_start {
    <button
      class="plain bar block {block.activity.name}"
      class.continued={not piece.has_start}
      class.continues={not piece.has_end}
      id={if @is_selected and piece.has_start { "selected-block" } else { none }}
      style.left="{piece.left}%"
      style.width="{piece.width}%"
      tabindex={if piece.has_start { 0 } else { -1 }}
      aria-label={@label}
      aria-pressed={@is_selected}
      data-tip={@label}
      on.click={selection.pick(:block(block))}
      on.keydown={press_key(block, event)}
      on.pointerdown={grab(:middle, event)}
    >
      <span class="caption"><BlockFace block={block}/></span>
      if piece.has_start {
        <span class="edge first" on.pointerdown={grab(:start, event)}></span>
      }
      if piece.has_end {
        <span class="edge last" on.pointerdown={grab(:end, event)}></span>
      }
    </button>
  }
}

pub view BlockFace(block: Block) {
  <ActivityIcon activity={block.activity}/>
  {words.whereabouts(document.town, block.place)}
}

fn press_key(block: Block, key: KeyEvent) {
  if key.ctrl or key.alt or key.meta or document.draft is not none { return }
  distance = match key.key {
    "ArrowLeft" => -reshaping.step
    "ArrowRight" => reshaping.step
    else => return selection.pick_at_delete(:block(block), key)
  }

  key.prevent_default()
  span = reshaping.reshape(block.span, if key.shift { :end } else { :middle }, distance)
  editing.nudge_block(block, Block { ..block, span })
  selection.focus_block()
}
