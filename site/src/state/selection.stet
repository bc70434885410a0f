// What's picked out for editing.
import widgets/toasts
import ../rules/carrying { Carry }
import ../rules/defaults
import ../rules/parts { Block, Id, Lane, Place }
import ../rules/town { Refusal, Town }
import ./document
import ./preview
import ./spotlight

// A new block isn't in the town yet. It waits in its panel for the designer to set its times.
pub type Subject = nothing | block(Block) | new_block(Block) | person(Id) | place(Id) | quest(Id)

var picked = Subject.nothing
var carry = Carry()

// What was picked can go at any time, through Undo or another tab.
pub live subject = if exists(@picked) { @picked } else { Subject.nothing }

fn exists(candidate: Subject) -> Bool {
  match candidate {
    :nothing => true
    :block(block) => document.town.blocks.has(block)
    :new_block(block) => document.town.has_parts_for(block)
    :person(id) => document.town.person(id) is not none
    :place(id) => document.town.place(id) is not none
    :quest(id) => document.town.quest(id) is not none
  }
}

pub fn pick(next: Subject) {
  @picked = next
  if next is :block(block) { preview.include(block.lane) }
  if next is :person(id) { spotlight.turn_to(id) }
}

pub fn toggle_person(id: Id) {
  // The first press on someone whose lanes are already unfolded brings up their panel.
  if @subject != :person(id) { return pick(:person(id)) }
  pick(:nothing)
  spotlight.fold()
}

// A block is known by its value, so the selection has to follow it through a change.
pub fn change_block(from: Block, to: Block) {
  if document.change(town => town.replace_block(from, to)) { pick(:block(to)) }
}

// The arrow keys carry a block as a drag does, so what it covers comes back as it moves on.
pub fn nudge_block(from: Block, to: Block) {
  if document.change(town => @carry.move(edit town, from, to)) { pick(:block(to)) }
}

pub fn focus_block() { Window.focus("selected-block") }

pub fn add_block(lane: Lane) {
  block =
    defaults.block(document.town, lane) else return toasts.show("Add a place to the map first.")
  match defaults.room_in(document.town, lane) {
    some(span) => lay_block(Block { ..block, span })
    none => pick(:new_block(block))
  }
}

// The town stays as it is, but refuses a block that it couldn't hold, and says why.
pub fn revise_new_block(to: Block) {
  if document.change(town => town.check_block(to)) { pick(:new_block(to)) }
}

pub fn lay_block(block: Block) -> ignorable Bool {
  if not document.change(town => town.paint(block)) { return false }
  pick(:block(block))
  true
}

pub fn add_person() {
  spotlight.prepare_to_turn()
  person = defaults.person(document.town)
  introduce(:person(person.id), town => {
    town.put_person(person)
    if defaults.night(town, person.id) is some(night) { town.paint(night) }
  })
}

pub fn add_place(place: Place) { introduce(:place(place.id), town => town.put_place(place)) }

pub fn add_quest() {
  quest = defaults.quest(document.town)
  introduce(:quest(quest.id), town => town.put_quest(quest))
}

fn introduce(added: Subject, add: fn(edit Town) fails Refusal) {
  if not document.change(add) { return }
  pick(added)
  Window.focus("name")
}

// Delete goes on to the page's shortcuts, which take whatever is picked. So whatever has the focus
// has to be picked first.
pub fn pick_at_delete(focused: Subject, key: KeyEvent) {
  if key.key is "Delete" | "Backspace" and document.draft is none { pick(focused) }
}

pub fn delete() {
  doomed = copy @subject
  is_gone = document.remove(town => match doomed {
    :nothing | :new_block(_) => {}
    :block(block) => town.remove_block(block)
    :person(id) => town.remove_person(id)
    :place(id) => town.remove_place(id)
    :quest(id) => town.remove_quest(id)
  })

  if is_gone { @picked = :nothing }
}
