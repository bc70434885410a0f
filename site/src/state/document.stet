// The town that's being designed, and the changes to it, each of which is saved and can be undone.
import extra/undo as history
import widgets/toasts
import ../rules/findings
import ../rules/intent
import ../rules/parts { Block, Id, Point }
import ../rules/survey
import ../rules/town { Refusal, Town }
import ../rules/triage
import ../views/words
import ./saving

// What a drag would do if it ended now. A block that's being drawn has no `from`.
pub type Draft = block(from: Block?, to: Block) | place(id: Id, to: Point)

var steps = history.History<Town>.new(200)
pub var draft: Draft? = none

pub live town = saving.town
pub live can_undo = @steps.can_undo()
pub live can_redo = @steps.can_redo()

// One day is quick enough to follow a drag, but the survey of them all waits for the drop.
pub live drafted = if @draft is some(draft) { with_draft(@town, draft) } else { @town }
pub live forecasts = survey.survey(@town)
pub live flaws = findings.findings(@town, @forecasts)
pub live problems = triage.problems(@town, @flaws)
pub live possible_days = intent.possible_days(@town)

// Makes a change as one step to undo, unless it leaves the town as it was. If it's refused, this
// says why and returns false.
pub fn change(make_change: fn(edit Town) fails Refusal) -> ignorable Bool {
  if not check_up_to_date() { return false }
  var changed = copy @town
  make_change(edit changed) catch refusal { return refuse(words.refusal(@town, refusal)) }
  if not changed.is_like(@town) {
    @steps.record(@town)
    saving.save(changed)
  }

  true
}

// Like `change`, but it tells of blocks that go too, since they may well be out of sight.
pub fn remove(make_change: fn(edit Town) fails Refusal) -> ignorable Bool {
  before = @town.blocks.size
  if not change(make_change) { return false }
  lost = before - @town.blocks.size
  if lost > 0 { toasts.show(words.blocks_deleted(lost)) }
  true
}

// Whether the town would take this block. If it wouldn't, this says why.
pub fn check_block(block: Block) -> Bool {
  if not check_up_to_date() { return false }
  @town.check_block(block) catch refusal { return refuse(words.refusal(@town, refusal)) }
  true
}

// A frozen tab misses what others save, and an edit that's worked out from the town on screen could
// overwrite their work. If it's behind, this catches up, says so and returns false.
pub fn check_up_to_date() -> Bool {
  on_screen = copy @town
  saving.read_again()
  on_screen == @town or refuse(words.changed_elsewhere)
}

fn refuse(reason: Str) -> Bool {
  toasts.show(reason, kind: :warning)
  false
}

pub fn undo() {
  saving.read_again()
  var earlier = copy @town
  if @steps.undo(edit earlier) { saving.save(earlier) }
}

pub fn redo() {
  saving.read_again()
  var later = copy @town
  if @steps.redo(edit later) { saving.save(later) }
}

pub fn forget_steps() { @steps.clear() }

pub fn try_out(proposed: Draft) { @draft = proposed }

pub fn discard_draft() { @draft = none }

pub fn keep_draft() -> ignorable Bool {
  kept = replace(edit @draft, none) else return false
  change(it => apply(edit it, kept))
}

fn apply(edit edited: Town, proposed: Draft) {
  match proposed {
    :block(some(from), to) => edited.replace_block(from, to)
    :block(none, to) => edited.paint(to)
    :place(id, to) => edited.move_place(id, to)
  }
}

// Another tab may have removed what's being dragged, and then the drag shows nothing.
fn with_draft(saved: Town, proposed: Draft) -> Town {
  var tried = copy saved
  apply(edit tried, proposed) catch _ { return saved }
  tried
}
