// Adding, changing and deleting the town's parts, with the selection following along.
import widgets/toasts
import ../rules/carrying { Carry }
import ../rules/defaults
import ../rules/parts { Block, Lane, Place }
import ../rules/town { Refusal, Town }
import ./document
import ./selection { Subject, pick }
import ./spotlight

var carry = Carry()

pub fn add_person() {
  spotlight.prepare_to_turn()
  person = defaults.person(document.town)
  introduce(:person(person.id), town => {
    town.put_person(person)
    if defaults.night(town, person.id) is some(night) { town.paint(night) }
  })
}

pub fn add_place(place: Place) { introduce(:place(place.id), town => town.put_place(place)) }

pub fn add_quest() {
  quest = defaults.quest(document.town)
  introduce(:quest(quest.id), town => town.put_quest(quest))
}

fn introduce(added: Subject, add: fn(edit Town) fails Refusal) {
  if not document.change(add) { return }
  pick(added)
  Window.focus("name")
}

pub fn add_block(lane: Lane) {
  block =
    defaults.block(document.town, lane) else return toasts.show("Add a place to the map first.")
  match defaults.room_in(document.town, lane) {
    some(span) => lay_block(Block { ..block, span })
    none => pick(:new_block(block))
  }
}

// The town stays as it is, but refuses a block that it couldn't hold, and says why.
pub fn revise_new_block(to: Block) {
  if document.change(town => town.check_block(to)) { pick(:new_block(to)) }
}

pub fn lay_block(block: Block) -> ignorable Bool {
  if not document.change(town => town.paint(block)) { return false }
  pick(:block(block))
  true
}

// A block is known by its value, so the selection has to follow it through a change.
pub fn change_block(from: Block, to: Block) {
  if document.change(town => town.replace_block(from, to)) { pick(:block(to)) }
}

// The arrow keys carry a block as a drag does, so what it covers comes back as it moves on.
pub fn nudge_block(from: Block, to: Block) {
  if document.change(town => @carry.move(edit town, from, to)) { pick(:block(to)) }
}

pub fn delete() {
  doomed = copy selection.subject
  is_gone = document.remove(town => match doomed {
    :nothing | :new_block(_) => {}
    :block(block) => town.remove_block(block)
    :person(id) => town.remove_person(id)
    :place(id) => town.remove_place(id)
    :quest(id) => town.remove_quest(id)
  })

  if is_gone { pick(:nothing) }
}
