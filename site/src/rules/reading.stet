// Reading a town from text, which may have been edited by hand.
import json
import ./parts { Quest }
import ./town { Town }

// A field that's skipped for being misspelled could make an impossible quest look fine.
pub fn from_file(text: Str) -> Town { tidied(json.decode_strict<Town>(text)) }

// This isn't strict, since a later version of the page may have saved more.
pub fn from_storage(text: Str) -> Town? { tidied(try json.try_decode<Town>(text)) }

// Someone who's named twice in a cast is in it once.
fn tidied(given: Town) -> Town {
  var town = copy given
  for quest in given.quests {
    town.put_quest(Quest { ..copy quest, cast: Set.of(quest.cast).keys() }) catch _ {
      panic("a town's own quest names something that it lacks")
    }
  }

  town
}
