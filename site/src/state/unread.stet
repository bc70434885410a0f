// The saved towns that couldn't be read. Each stays under the slot's key until a save replaces it,
// and is then kept under "town.unread", "town.unread.2" and so on, with the latest last.
import ../rules/reading

const first_key = "town.unread"

pub fn latest() -> Text? { in_slot() else return last_kept() }

pub fn has_kept_any() -> Bool { last_number() > 0 }

// This comes before a save. The slot would keep the text by itself, but not a second time, and so
// one that has come back wouldn't be last.
pub fn keep() {
  text = in_slot() else return
  if last_kept() != text { _ = Storage.set(:local, key_of(last_number() + 1), text) }
}

fn in_slot() -> Text? {
  text = try Storage.get(:local, "town")
  if reading.from_storage(text) is none { text } else { none }
}

fn last_kept() -> Text? { Storage.get(:local, key_of(last_number())) }

fn last_number() -> Int { Storage.keys(:local).filter_map(number_of).max() else 0 }

fn key_of(number: Int) -> Text {
  if number == 1 { first_key } else { "{first_key}.{number}" }
}

fn number_of(key: Text) -> Int? {
  if key == first_key { 1 } else { (try key.strip_prefix("{first_key}.")).parse_digits(10) }
}
