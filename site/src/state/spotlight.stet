// The person whom the timeline has turned to. Their lanes may be unfolded, and everyone else's rows
// hidden.
import ../rules/parts { Id }
import ./document
import ./preview

// They're remembered if they leave the town, so that Undo brings them back as they were shown.
var person: Id? = document.town.people.first()?.id
var is_unfolded = true
var is_alone = false

// The person whose lanes are unfolded.
pub live unfolded: Id? = if @is_unfolded { @person } else { none }

// The one person whom the timeline shows, or none if it shows everyone.
pub live only_person: Id? = if @is_alone
    and @person is some(id)
    and document.town.person(id) is not none {
  id
} else {
  none
}

// If the timeline is showing just one person, this one takes their place.
pub fn turn_to(id: Id) {
  prepare_to_turn()
  (@person, @is_unfolded) = (id, true)
}

// Someone who has left the town can't pass on being shown alone. For a newcomer that has to be
// settled before they're added, since they may get the same id.
pub fn prepare_to_turn() { @is_alone = @only_person is not none }

pub fn fold() { @is_unfolded = false }

pub fn show_only(chosen: Id?) {
  @is_alone = chosen is not none
  if chosen is none { return }
  (@person, @is_unfolded) = (chosen, true)
  preview.open(:timeline)
  Window.scroll_to("timeline")
}

pub fn start_over() {
  (@person, @is_unfolded, @is_alone) = (document.town.people.first()?.id, true, false)
}
