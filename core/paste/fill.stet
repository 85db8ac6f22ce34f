// Puts the parts that were read from a paste into a field's slots, all or none.

import ../contents { Contents, InputError }
import ../layout { Slot }
import ../value { day_exists }

// The number that a text gives for each slot that it mentions.
pub type Parts = Map<Slot, Int>

// Returns the contents as they are after the paste. Slots that it doesn't mention stay as they
// were.
pub fn pasted(contents: Contents, parts: Parts) -> Contents fails InputError {
  claim if succeeds { has_taken(result, contents, parts) }
  claim succeeds == has_room(contents, parts)

  var filled = contents
  for slot, number in parts {
    invariant every each: Slot {
      filled.chosen(each)
        == if parts.has(each) and not _rest.has(each) {
          parts.get(each)
        } else {
          contents.chosen(each)
        }
    }

    filled.fill(slot, number)
  }

  // Cutting the day back would turn a date that doesn't exist into one that nobody gave.
  if parts.has(:day) and filled.shown(:day) != parts.get(:day) { fail :out_of_range(:day) }
  filled
}

// Whether every part is on show in its own slot, and every other slot has what was chosen for it.
pub spec fn has_taken(after: Contents, before: Contents, parts: Parts) -> Bool {
  identical(after.layout, before.layout) and every slot: Slot {
    if parts.get(slot) is some(number) {
      after.chosen(slot) == number and after.shown(slot) == number
    } else {
      after.chosen(slot) == before.chosen(slot)
    }
  }
}

// Whether every part has a slot that can hold it, and a day among them would exist.
pub spec fn has_room(contents: Contents, parts: Parts) -> Bool {
  year = parts.get(:year) else contents.chosen(:year)
  month = parts.get(:month) else contents.chosen(:month)
  (every slot, number in parts {
    contents.layout.has(slot) and contents.layout.range(slot).has(number)
  }) and if parts.get(:day) is some(day) { day_exists(year, month, day) } else { true }
}
