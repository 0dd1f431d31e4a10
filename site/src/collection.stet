// The rules of the list of made stalls.
import json { Json }
import ./made { Made }

pub const capacity = 50

// The list is shown in the order of these numbers.
pub data Entry { number: Int, made: Made }
Entry is Json

pub type Source = maker | link_or_flip

// What the list should hold under this stall's id, or none if there's no room for it.
pub fn entry_for(listed: Map<Text, Entry>, made: Made, source: Source) -> Entry? {
  spec known = listed.get(made.design.id())

  // Only a new stall is turned away, and just when there are 50 already.
  claim (result is none) == (known is none and listed.size >= 50)

  // Saving a stall renames it where it stands, and a link or a flip leaves it as it is.
  claim if result is some(entry) and (known is none or source == :maker) { entry.made == made }
  claim if known is some(entry) { result?.number == entry.number }
  claim if known is not none and source != :maker { result == known }

  if listed.get(made.design.id()) is some(entry) {
    return if source == :maker { Entry { ..entry, made } } else { entry }
  }

  if listed.size >= capacity { return none }
  Entry { number: (listed.map((_, entry) => entry.number).max() else 0) + 1, made }
}
