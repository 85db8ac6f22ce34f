// Works out which of a slot's numbers a spin stops at.

import arrays
import ./contents { Contents }
import ./grid { Pins }
import ./layout { Layout, Range, Slot }
import ./limits { Allowed }
import ./point { part_of, place_of, places, slot_at }
import ./stops { Run, Stops }

pub fn stops_for(contents: Contents, slot: Slot, limits: Allowed?) -> Stops {
  range = contents.range(slot)
  allowed = limits else return :run(Run { low: range.low, high: range.high, step: 1 })
  limited_stops(contents.layout, slot, range, allowed, pins_for(contents, slot))
}

// Pins what's shown in the slots that are both larger than this one and to its left.
fn pins_for(contents: Contents, slot: Slot) -> Pins {
  layout = contents.layout
  arrays.map(places, place => {
    other = slot_at(layout, place)
    if place >= place_of(slot) or not layout.precedes(other, slot) { return none }
    part_of(layout, other, try contents.shown(other))
  })
}

fn limited_stops(layout: Layout, slot: Slot, range: Range, allowed: Allowed, pins: Pins) -> Stops {
  place = place_of(slot)
  step = allowed.grid.step_at(place)

  // Only the largest slot can have more than 60 numbers, and nothing larger leaves gaps in them.
  if layout.slots.all(other => place_of(other) >= place) {
    return :run(Run { low: allowed.first()[place], high: allowed.last()[place], step })
  }

  var numbers = List<Int>(), wanted = pins
  for number in range.low..=range.high {
    wanted[place] = part_of(layout, slot, number)
    if allowed.has_any(wanted) { numbers.push(number) }
  }

  if numbers.is_empty() { return :run(Run { low: range.low, high: range.high, step }) }
  :listed(numbers)
}
