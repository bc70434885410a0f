// Keeping the town in the browser's storage, without losing a saved one that can't be read.
import router
import storage
import ../rules/reading
import ../rules/sample
import ../rules/town { Town }
import ./document

const town_key = "town"

// Undoing past another tab's change would erase that change.
live slot = storage.slot(
  town_key,
  sample.wickerford(),
  from_text: reading.from_storage,
  on.outside_change: document.forget_steps(),
)

pub live town = @slot.value

// Whether the sample is standing in for a saved town that can't be read. The next save ends that.
pub live is_unreadable = @slot.is_unreadable

// Whether any town has failed to be read, now or before, so that there's one to download.
pub var has_unread = last_number() > 0

task note_unread {
  run while @is_unreadable

  @has_unread = true
}

task guard_unsaved_changes {
  run while @slot.has_failed

  await router.ask_before_leaving("Leave, and lose the changes that couldn't be saved?")
}

pub fn read_again() { @slot.read_again() }

pub fn save(next: Town) {
  if @is_unreadable { keep_unread() }
  @slot.set(next)
}

pub fn latest_unread() -> Text? { unread_in_slot() else return last_kept() }

// The slot would keep the text by itself, but not a second time, and so one that has come back
// wouldn't be last.
fn keep_unread() {
  text = unread_in_slot() else return
  if last_kept() != text { _ = Storage.set(:local, key_of(last_number() + 1), text) }
}

fn unread_in_slot() -> Text? {
  text = try Storage.get(:local, town_key)
  if reading.from_storage(text) is none { text } else { none }
}

fn last_kept() -> Text? { Storage.get(:local, key_of(last_number())) }

fn last_number() -> Int { Storage.keys(:local).filter_map(number_of).max() else 0 }

// Once a save replaces them, unread towns are kept under "town.unread", "town.unread.2" and so on,
// with the latest last. That copies what the slot does by itself, which is how older versions of
// the page kept them. Stet documents only the first key, so saving.tests pins the numbered ones.
const first_unread_key = "{town_key}.unread"

fn key_of(number: Int) -> Text {
  if number == 1 { first_unread_key } else { "{first_unread_key}.{number}" }
}

fn number_of(key: Text) -> Int? {
  if key == first_unread_key { return 1 }
  (try key.strip_prefix("{first_unread_key}.")).parse_digits(10)
}
