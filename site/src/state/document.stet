// The town that's being designed, which is saved in the browser at every change.
import router
import storage
import extra/undo as history
import widgets/toasts
import ../rules/findings
import ../rules/intent
import ../rules/parts { Block, Id, Point }
import ../rules/reading
import ../rules/sample
import ../rules/survey
import ../rules/town { Refusal, Town, max_conditions }
import ../rules/triage
import ../views/words
import ./unread

// What a drag would do if it ended now. A block that's being drawn has no `from`.
pub type Draft = block(from: Block?, to: Block) | place(id: Id, to: Point)

var steps = history.History<Town>.new(200)
pub var draft: Draft? = none

// Undoing past another tab's change would erase that change.
live store = storage.slot(
  "town",
  sample.wickerford(),
  from_text: reading.from_storage,
  on.outside_change: @steps.clear(),
)

pub live town = @store.value
pub live is_unreadable = @store.is_unreadable
pub live can_undo = @steps.can_undo()
pub live can_redo = @steps.can_redo()

// One day is quick enough to follow a drag, but the survey of them all waits for the drop.
pub live drafted = if @draft is some(draft) { with_draft(@town, draft) } else { @town }
pub live forecasts = survey.survey(@town)
pub live flaws = findings.findings(@town, @forecasts)
pub live problems = triage.problems(@town, @flaws)
pub live possible_days = intent.possible_days(@town)

pub var has_unread = unread.has_kept_any()

task note_unread {
  run while @is_unreadable

  @has_unread = true
}

task guard_unsaved_changes {
  run while @store.has_failed

  await router.ask_before_leaving("Leave, and lose the changes that couldn't be saved?")
}

// Makes a change as one step to undo, unless it leaves the town as it was. If it's refused, this
// says why and returns false.
pub fn change(make_change: fn(edit Town) fails Refusal) -> ignorable Bool {
  if not check_up_to_date() { return false }
  var changed = copy @town
  make_change(edit changed) catch refusal { return refuse(explain(refusal)) }
  if not changed.is_like(@town) {
    @steps.record(@town)
    save(changed)
  }

  true
}

// Like `change`, but it tells of blocks that go too, since they may well be out of sight.
pub fn remove(make_change: fn(edit Town) fails Refusal) -> ignorable Bool {
  before = @town.blocks.size
  if not change(make_change) { return false }
  lost = before - @town.blocks.size
  if lost > 0 {
    toasts.show("That deleted {lost.with_noun("block", "blocks")}. You can undo it.")
  }

  true
}

// Whether the town would take this block. If it wouldn't, this says why.
pub fn check_block(block: Block) -> Bool {
  if not check_up_to_date() { return false }
  @town.check_block(block) catch refusal { return refuse(explain(refusal)) }
  true
}

// A frozen tab misses what others save, and an edit that's worked out from the town on screen could
// overwrite their work. If it's behind, this catches up, says so and returns false.
pub fn check_up_to_date() -> Bool {
  on_screen = copy @town
  @store.read_again()
  on_screen == @town or refuse("The town was changed in another tab. Check it, and try again.")
}

fn refuse(reason: Str) -> Bool {
  toasts.show(reason, kind: :warning)
  false
}

pub fn undo() {
  @store.read_again()
  var earlier = copy @town
  if @steps.undo(edit earlier) { save(earlier) }
}

pub fn redo() {
  @store.read_again()
  var later = copy @town
  if @steps.redo(edit later) { save(later) }
}

fn save(next: Town) {
  if @is_unreadable { unread.keep() }
  @store.set(next)
}

pub fn try_out(proposed: Draft) { @draft = proposed }

pub fn discard_draft() { @draft = none }

pub fn keep_draft() -> ignorable Bool {
  kept = replace(edit @draft, none) else return false
  change(it => apply(edit it, kept))
}

fn apply(edit edited: Town, proposed: Draft) {
  match proposed {
    :block(some(from), to) => edited.replace_block(from, to)
    :block(none, to) => edited.paint(to)
    :place(id, to) => edited.move_place(id, to)
  }
}

// Another tab may have removed what's being dragged, and then the drag shows nothing.
fn with_draft(saved: Town, proposed: Draft) -> Town {
  var tried = copy saved
  apply(edit tried, proposed) catch _ { return saved }
  tried
}

fn explain(refusal: Refusal) -> Text {
  match refusal {
    :missing_part => "That isn't in the town any more."
    :too_many_conditions => "A town can have {max_conditions} conditions at most."
    :needed_by(quest) => "That's needed by “{quest}”. Change or delete the quest first."
    :named_by(mentions) => "That's named by {words.mentions(@town, mentions)}. Change that first."
    :repeated_rule(earlier) => "That repeats the rule “{words.rule(@town, earlier)}”."
    :rule_about_itself => "A rule has to be between two different conditions."
    :needed_and_ruled_out => "A quest can't both need a condition and rule it out."
    :not_a_shop => "Only a shop can be closed."
    :needs_a_place => "Only an Away block can do without a place. Add a place to the map first."
    :away_at_a_place => "An Away block can't have a place."
  }
}
