// Works out which of a slot's numbers a spin stops at.

import ./contents { Contents }
import ./grid { Pins, has_pins, no_pins }
import ./layout { Layout, Range, Slot }
import ./limits { Allowed }
import ./point { by_place, part_of, place_count, place_of, point_of, slot_at }
import ./stops { Run, Stops }

pub fn stops_for(contents: Contents, slot: Slot, allowed: Allowed?) -> Stops {
  proved require contents.layout.has(slot)
  proved require if allowed is some(known) { known.grid.is_for(contents.layout) }
  claim result.is_within(contents.range(slot)) and if slot == :year { result.is_unbroken() }
  claim every number: Int {
    result.has(number) == is_stop(contents, slot, allowed, number)
  }

  range = contents.range(slot)
  known = allowed else return :run(Run { low: range.low, high: range.high, step: 1 })
  limited_stops(contents.layout, slot, range, known, pins_for(contents, slot))
}

// Pins what's shown in the slots that are both larger than this one and to its left.
fn pins_for(contents: Contents, slot: Slot) -> Pins {
  claim every place in 0..place_count {
    if result[place] is not none {
      contents.layout.has(slot_at(contents.layout, place)) and place < place_of(slot)
    }
  }

  claim every other in contents.layout.slots {
    result[place_of(other)]
      == if place_of(other) < place_of(slot) and contents.layout.precedes(other, slot) {
        contents.shown(other).map(number => part_of(contents.layout, other, number))
      } else {
        none
      }
  }

  layout = contents.layout
  by_place(place => {
    other = slot_at(layout, place)
    if place >= place_of(slot) or not layout.precedes(other, slot) { return none }
    part_of(layout, other, try contents.shown(other))
  })
}

fn with_pin(pins: Pins, layout: Layout, slot: Slot, number: Int) -> Pins {
  var more = pins
  more[place_of(slot)] = part_of(layout, slot, number)
  more
}

fn is_largest(layout: Layout, slot: Slot) -> Bool {
  layout.slots.all(other => place_of(other) >= place_of(slot))
}

fn limited_stops(layout: Layout, slot: Slot, range: Range, allowed: Allowed, pins: Pins) -> Stops {
  proved require layout.has(slot) and allowed.grid.is_for(layout)
  proved require range.low == layout.range(slot).low
  proved require if is_largest(layout, slot) { range == layout.range(slot) and pins == no_pins }
  claim result.is_sound() and if slot == :year { result.is_unbroken() }
  claim every number: Int {
    result.has(number) == is_limited_stop(layout, slot, range, allowed, pins, number)
  }

  place = place_of(slot)
  step = allowed.grid.step_at(place)

  // Only the largest slot can have more than 60 numbers, and nothing larger leaves gaps in them.
  if is_largest(layout, slot) {
    prove every number in range.low..=range.high {
      allowed.offers(with_pin(pins, layout, slot, number))
        == (allowed.first()[place] <= number <= allowed.last()[place] and number % step == 0)
    } by {
      has_no_gaps(layout, slot, allowed, number)
    }

    spec lowest = allowed.first()[place]
    prove range.has(lowest) and allowed.offers(with_pin(pins, layout, slot, lowest))
    return :run(Run { low: allowed.first()[place], high: allowed.last()[place], step })
  }

  var numbers = List<Int>()
  for number in range.low..range.high + 1 {
    invariant every i in 0..numbers.size {
      every j in 0..i { numbers[j] < numbers[i] }
    }

    invariant every each: Int {
      numbers.has(each)
        == (range.low <= each < number and allowed.offers(with_pin(pins, layout, slot, each)))
    }

    if allowed.has_any(with_pin(pins, layout, slot, number)) { numbers.push(number) }
  }

  if numbers.is_empty() { return :run(Run { low: range.low, high: range.high, step }) }
  :listed(numbers)
}

// Each number of an allowed value is a stop.
pub proof fn stops_at_allowed(contents: Contents, slot: Slot, allowed: Allowed?, number: Int) {
  require contents.is_filled() and contents.layout.has(slot) and contents.shown(slot) == number
  require if allowed is some(known) { known.has(point_of(contents)) }
  claim is_stop(contents, slot, allowed, number)

  pins = with_pin(pins_for(contents, slot), contents.layout, slot, number)
  prove has_pins(point_of(contents), pins)
}

// The month and the year don't move their own stops.
pub proof fn stops_stay(before: Contents, after: Contents, slot: Slot, allowed: Allowed?) {
  require slot is :month | :year
    and before.layout.has(slot)
    and identical(before.layout, after.layout)
  require if allowed is some(known) { known.grid.is_for(before.layout) }
  require every other: Slot { other == slot or before.chosen(other) == after.chosen(other) }
  claim identical(stops_for(before, slot, allowed), stops_for(after, slot, allowed))

  prove identical(pins_for(before, slot), pins_for(after, slot))
}

proof fn has_no_gaps(layout: Layout, slot: Slot, allowed: Allowed, number: Int) {
  require layout.has(slot) and allowed.grid.is_for(layout) and is_largest(layout, slot)

  spec place = place_of(slot)
  claim allowed.offers(with_pin(no_pins, layout, slot, number))
    == (allowed.first()[place] <= number <= allowed.last()[place]
      and number % allowed.grid.step_at(place) == 0)

  pins = with_pin(no_pins, layout, slot, number)
  prove every larger in 0..place { allowed.grid.high[larger] == 0 }
  prove pins[place] == number
  between = by_place(each => if each == place { number } else { allowed.grid.low[each] })
  prove has_pins(between, pins)
  prove if allowed.first()[place] < number < allowed.last()[place]
      and number % allowed.grid.step_at(place) == 0 {
    allowed.has(between)
  }

  prove if number == allowed.first()[place] { has_pins(allowed.first(), pins) }
  prove if number == allowed.last()[place] { has_pins(allowed.last(), pins) }
}

pub spec fn is_stop(contents: Contents, slot: Slot, allowed: Allowed?, number: Int) -> Bool {
  range = contents.range(slot)
  known = allowed else return range.has(number)
  is_limited_stop(contents.layout, slot, range, known, pins_for(contents, slot), number)
}

// Whether some allowed value has this number and the pinned parts. If none has any of the slot's
// numbers, it only has to be on the step.
spec fn is_limited_stop(
  layout: Layout,
  slot: Slot,
  range: Range,
  allowed: Allowed,
  pins: Pins,
  number: Int,
) -> Bool {
  range.has(number)
    and if any each in range.low..=range.high {
      allowed.offers(with_pin(pins, layout, slot, each))
    } {
      allowed.offers(with_pin(pins, layout, slot, number))
    } else {
      slot is not :minute | :minutes or number % allowed.grid.step == 0
    }
}
