// What's picked out for editing.
import ../rules/parts { Block, Id }
import ./document
import ./preview
import ./spotlight

// A new block isn't in the town yet. It waits in its panel for the designer to set its times.
pub type Subject = nothing | block(Block) | new_block(Block) | person(Id) | place(Id) | quest(Id)

var picked = Subject.nothing

// What was picked can go at any time, through Undo or another tab.
pub live subject = if exists(@picked) { @picked } else { Subject.nothing }

fn exists(candidate: Subject) -> Bool {
  match candidate {
    :nothing => true
    :block(block) => document.town.blocks.has(block)
    :new_block(block) => document.town.has_parts_for(block)
    :person(id) => document.town.person(id) is not none
    :place(id) => document.town.place(id) is not none
    :quest(id) => document.town.quest(id) is not none
  }
}

pub fn pick(next: Subject) {
  @picked = next
  if next is :block(block) { preview.include(block.lane) }
  if next is :person(id) { spotlight.turn_to(id) }
}

pub fn toggle_person(id: Id) {
  // The first press on someone whose lanes are already unfolded brings up their panel.
  if @subject != :person(id) { return pick(:person(id)) }
  pick(:nothing)
  spotlight.fold()
}

pub fn focus_block() { Window.focus("selected-block") }

// Delete goes on to the page's shortcuts, which take whatever is picked. So whatever has the focus
// has to be picked first.
pub fn pick_at_delete(focused: Subject, key: KeyEvent) {
  if key.key is "Delete" | "Backspace" and document.draft is none { pick(focused) }
}
