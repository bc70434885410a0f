// The drag that moves, resizes or draws a block. It's kept here and not in a view, so that it
// still comes to an end if its lane goes away.
import page
import extra/sortable/dragging
import ../rules/clock { day_length }
import ../rules/parts { Block }
import ../rules/reshaping { Handle }
import ./document
import ./preview
import ./selection

// What a drag began on, and where. It has no handle if it's drawing a new block.
data Grip { block: Block, handle: Handle?, strip: page.Rect, client_x: F64 }

var held: Grip? = none

live drag = dragging.drag<Grip>(
  on.lift: lift(value),
  on.follow: follow(),
  on.drop: drop(),
  on.cancel: document.discard_draft(),
)

task abandon_at_escape {
  run while @drag.is_lifted

  await Window.wait_for_key("Escape")
  @drag.stop()
  document.discard_draft()
}

pub fn begin(block: Block, handle: Handle?, press: PointerEvent) {
  // Every lane is as wide as the first, and starts where it does.
  strip = page.rect(".lane .strip") else panic("no lane is drawn")
  @drag.begin(Grip { block, handle, strip, client_x: press.client_x }, press.handle)
}

fn lift(grip: Grip) {
  @held = grip
  preview.include(grip.block.lane)
  follow()
}

fn follow() {
  grip = @held else return
  (from, to) = (grip.minute_at(grip.client_x), grip.minute_at(@drag.pointer.x))
  block = grip.block
  document.try_out(match grip.handle {
    some(handle) =>
      :block(block, Block { ..block, span: reshaping.reshape(block.span, handle, to - from) })
    none => :block(none, Block { ..block, span: reshaping.sweep(from, to) })
  })
}

fn drop() {
  some(:block(_, dropped)) = copy document.draft else return
  if not document.keep_draft() { return }
  selection.pick(:block(dropped))
  selection.focus_block()
}

fn Grip.minute_at(self, client_x: F64) -> Int {
  minutes = (client_x - @strip.x) / @strip.width * F64(day_length)
  minutes.round().to_int_clamped(-day_length, 2 * day_length)
}
