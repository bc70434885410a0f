// The drag that moves, resizes or draws a block. It's kept here and not in a view, so that it
// still comes to an end if its lane goes away.
import page
import extra/sortable/dragging
import ../rules/clock { day_length }
import ../rules/parts { Block }
import ../rules/reshaping { Handle }
import ./document
import ./preview
import ./selection
import ./typing

// What a drag began on, and where. It has no handle if it's drawing a new block.
data Grip { block: Block, handle: Handle?, position: Int }

var held: Grip? = none

live drag = dragging.drag<Grip>(
  on.lift: lift(value),
  on.follow: follow(),
  on.drop: drop(),
  on.cancel: document.discard_draft(),
)

task abandon_at_escape {
  run while @drag.is_lifted

  await Window.wait_for_key("Escape")
  @drag.stop()
  document.discard_draft()
}

// A finger leaves the focus in the open panel, which the drop will replace.
task finish_typing {
  run while @drag.is_lifted

  await typing.finish()
}

pub fn begin(block: Block, handle: Handle?, press: PointerEvent) {
  position = position_at(press.client_x) else panic("no lane is drawn")
  @drag.begin(Grip { block, handle, position }, press.handle)
}

fn lift(grip: Grip) {
  @held = grip
  preview.include(grip.block.lane)
  follow()
}

fn follow() {
  grip = @held else return
  (block, from) = (grip.block, grip.position)
  to = position_at(@drag.pointer.x) else return
  document.try_out(match grip.handle {
    some(handle) =>
      :block(block, Block { ..block, span: reshaping.reshape(block.span, handle, to - from) })
    none => :block(none, Block { ..block, span: reshaping.sweep(from, to) })
  })
}

fn drop() {
  some(:block(_, dropped)) = copy document.draft else return
  if not document.keep_draft() { return }
  selection.pick(:block(dropped))
  selection.focus_block()
}

// The strip is measured each time, since it can scroll during a drag. It's none if it has gone.
fn position_at(client_x: F64) -> Int? {
  // Every lane is as wide as the first, and starts where it does.
  strip = try page.rect(".lane .strip")
  minutes = (client_x - strip.x) / strip.width * F64(day_length)
  minutes.round().to_int_clamped(-day_length, 2 * day_length)
}
