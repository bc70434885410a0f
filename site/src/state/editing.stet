// Adding, changing and deleting the town's parts, with the selection following along.
import widgets/toasts
import ../rules/carrying { Carry }
import ../rules/defaults
import ../rules/parts { Block, Lane, Place }
import ../rules/town { Refusal, Town }
import ./document
import ./selection { Subject, pick }
import ./spotlight

var carry = Carry()

pub fn add_person() {
  spotlight.prepare_to_turn()
  person = defaults.person(document.town)
  introduce(:person(person.id), town => {
    town.put_person(person)
    if defaults.night(town, person.id) is some(night) { town.paint(night) }
  })
}

pub fn add_place(place: Place) { introduce(:place(place.id), town => town.put_place(place)) }

pub fn add_quest() {
  quest = defaults.quest(document.town)
  introduce(:quest(quest.id), town => town.put_quest(quest))
}

fn introduce(added: Subject, add: fn(edit Town) fails Refusal) {
  if not document.change(add) { return }
  pick(added)
  Window.focus("name")
}

// A full lane has no room for a block that cuts no other, so there it waits for its times.
pub fn add_block(lane: Lane) {
  block =
    defaults.block(document.town, lane) else return toasts.show("Add a place to the map first.")
  match defaults.room_in(document.town, lane) {
    some(span) => lay_block(Block { ..block, span })
    none => pick(:new_block(block))
  }
}

pub fn revise_new_block(to: Block) {
  if document.check_block(to) { pick(:new_block(to)) }
}

pub fn lay_block(block: Block) -> ignorable Bool {
  if not document.change(town => town.paint(block)) { return false }
  pick(:block(block))
  true
}

// A block is known by its value, so the selection has to follow it through a change.
pub fn change_block(from: Block, to: Block) {
  if document.change(town => town.replace_block(from, to)) { pick(:block(to)) }
}

// The arrow keys carry a block as a drag does, so what it covers comes back as it moves on.
pub fn nudge_block(from: Block, to: Block) {
  if document.change(town => @carry.move(edit town, from, to)) { pick(:block(to)) }
}

pub fn delete() {
  is_gone = match copy selection.subject {
    // The town has nothing to lose here, but a tab that's behind still has to catch up.
    :nothing | :new_block(_) => document.check_up_to_date()
    :block(block) => document.remove(town => town.remove_block(block))
    :person(id) => document.remove(town => town.remove_person(id))
    :place(id) => document.remove(town => town.remove_place(id))
    :quest(id) => document.remove(town => town.remove_quest(id))
  }

  if is_gone { pick(:nothing) }
}
