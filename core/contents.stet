// The numbers in a field's slots, and the rules that tie one slot to another.

import ./digits { Digits }
import ./hours { hour_of_day, on_twelve_hours }
import ./layout { Layout, Range, Slot }
import ./stops { Stops, is_passed }
import ./value { Value, day_exists, last_day }

// Why a value or a pasted text didn't go in.
pub type InputError = unreadable | missing(Slot) | no_slot(Slot) | out_of_range(Slot) | too_precise

InputError is Shown {
  fn text(self) -> Text {
    match self {
      :unreadable => "the text isn't in a form that this field reads"
      :missing(slot) => "there is nothing for the {slot.name} slot"
      :no_slot(slot) => "the field has no {slot.name} slot"
      :out_of_range(slot) => "the {slot.name} slot can't hold that number"
      :too_precise => "the duration isn't a whole number of the field's smallest unit"
    }
  }
}

// The day is kept as it was chosen, even while the month is too short for it. Only what's shown is
// cut back, so there's nothing to restore when the month changes again.
pub type Contents { pub readonly layout: Layout, numbers: [Int?; 11] }
  claim every slot: Slot {
    if @numbers[Int(slot)] is some(number) { @layout.has(slot) and @layout.range(slot).has(number) }
  }

pub fn Contents.blank(take layout: Layout) -> Contents { Contents { layout, numbers: [none; 11] } }

// Fills every slot from a value, leaving out the parts that there's no slot for.
pub fn Contents.holding(layout: Layout, value: Value) -> Contents fails InputError {
  claim if succeeds { identical(result.layout, layout) }
  claim if succeeds {
    every slot in layout.slots { result.chosen(slot) == part_for(layout, slot, value) }
  }

  claim succeeds == every slot in layout.slots {
    part_for(layout, slot, value) is some(number) and layout.range(slot).has(number)
  }

  var contents = Contents.blank(layout)
  for slot in layout.slots {
    contents.fill(slot, part_for(layout, slot, value) else fail :missing(slot))
  }

  contents
}

fn part_for(layout: Layout, slot: Slot, value: Value) -> Int? {
  match slot {
    :year => value.year
    :month => value.month
    :day => value.day
    :hour if layout.has(:period) => on_twelve_hours(try value.hour).0
    :hour => value.hour
    :minute => value.minute
    :second => value.second
    :period => on_twelve_hours(try value.hour).1
    // The largest unit takes all that's left, so a duration that's negative or too long puts it out
    // of range.
    :days => whole_seconds(try value.duration).floor_div(86_400)
    :hours => {
      hours = whole_seconds(try value.duration).floor_div(3600)
      if layout.has(:days) { hours.floor_mod(24) } else { hours }
    }
    :minutes => {
      minutes = whole_seconds(try value.duration).floor_div(60)
      if layout.has(:hours) { minutes.floor_mod(60) } else { minutes }
    }
    :seconds => {
      seconds = whole_seconds(try value.duration)
      if layout.has(:minutes) { seconds.floor_mod(60) } else { seconds }
    }
  }
}

fn whole_seconds(duration: Duration) -> Int { duration.micros().floor_div(1_000_000) }

// Returns the number that was last chosen for a slot, or none if the slot is blank.
pub fn Contents.chosen(self, slot: Slot) -> Int? { @numbers[Int(slot)] }

pub fn Contents.choose(edit self, slot: Slot, number: Int?) {
  proved require if number is some(n) { @layout.has(slot) and @layout.range(slot).has(n) }

  @numbers[Int(slot)] = number
}

// Chooses a number that came from outside, once it's been checked.
pub fn Contents.fill(edit self, slot: Slot, number: Int) fails InputError {
  if not @layout.has(slot) { fail :no_slot(slot) }
  if not @layout.range(slot).has(number) { fail :out_of_range(slot) }
  @choose(slot, number)
}

// Returns the numbers that a slot can show while the other slots stay as they are.
pub fn Contents.range(self, slot: Slot) -> Range {
  whole = @layout.range(slot)
  if slot != :day { return whole }
  Range { ..whole, high: last_day(@chosen(:year), @chosen(:month)) }
}

// Returns the numbers that can be typed into a slot. A month or a year that comes after the day is
// about to be typed over, so it doesn't limit the day.
pub fn Contents.typing_range(self, slot: Slot) -> Range {
  claim every number: Int {
    result.has(number)
      == if slot == :day {
        day_exists(@chosen_before_day(:year), @chosen_before_day(:month), number)
      } else {
        @layout.range(slot).has(number)
      }
  }

  claim result.width == @layout.range(slot).width

  whole = @layout.range(slot)
  if slot != :day { return whole }
  year = if @layout.precedes(:year, :day) { @chosen(:year) } else { none }
  month = if @layout.precedes(:month, :day) { @chosen(:month) } else { none }
  Range { ..whole, high: last_day(year, month) }
}

spec fn Contents.chosen_before_day(self, slot: Slot) -> Int? {
  if @layout.precedes(slot, :day) { @chosen(slot) } else { none }
}

// Returns the number that these digits stand for in a slot, if they're one yet.
pub fn Contents.number_for(self, slot: Slot, digits: Digits) -> Int? {
  range = @layout.range(slot)
  fewest = @layout.fewest_digits(slot)
  if fewest <= digits.count <= range.width and range.has(digits.number) {
    digits.number
  } else {
    none
  }
}

pub fn Contents.shown(self, slot: Slot) -> Int? {
  // A slot shows what was chosen, except that a day that doesn't exist gives way to the month's
  // last.
  claim if slot == :day and @chosen(:day) is some(day) and not @has_day(day) {
    result is some(last) and @has_day(last) and not @has_day(last + 1)
  } else {
    result == @chosen(slot)
  }

  min(try @chosen(slot), @range(slot).high)
}

pub spec fn Contents.is_filled(self) -> Bool {
  every slot in @layout.slots { @shown(slot) is not none }
}

// Whether the remembered day is the one from before if the same date is on show, and otherwise the
// day on show.
pub spec fn Contents.follows_date(self, before: Contents) -> Bool {
  is_same = @shown(:year) == before.shown(:year)
    and @shown(:month) == before.shown(:month)
    and @shown(:day) == before.shown(:day)
  @chosen(:day) == if is_same { before.chosen(:day) } else { @shown(:day) }
}

// Whether one step up or down that ends at `to` should have met this number first.
pub spec fn Contents.skips(self, slot: Slot, number: Int, to: Int, step: Int) -> Bool {
  start_year = @layout.options.start_year
  match @shown(slot) {
    some(from) => is_passed(number, from, to, step)
    none if slot == :year =>
      max(number - start_year, start_year - number) < max(to - start_year, start_year - to)
    none => if step > 0 { number < to } else { number > to }
  }
}

spec fn Contents.has_day(self, day: Int) -> Bool {
  day_exists(@chosen(:year), @chosen(:month), day)
}

// Moves a slot up or down its stops from what it shows, without carrying into another slot.
pub fn Contents.spin(edit self, slot: Slot, stops: Stops, steps: Int) {
  proved require @layout.has(slot) and stops.is_within(@range(slot))
  proved require if slot == :year { stops.is_unbroken() }
  claim if steps != 0 and (old self).shown(slot) is some(from) {
    @chosen(slot) == stops.after(from, steps)
  }

  claim if steps == 1 or steps == -1 {
    @shown(slot) is some(now) and stops.has(now) and every stop: Int {
      if stops.has(stop) { not (old self).skips(slot, stop, now, steps) }
    }
  }

  if steps == 0 { return }

  // A blank slot spends its first step on getting a number.
  (start, steps_left) = match @shown(slot) {
    some(number) => (number, steps)
    none if slot == :year =>
      (@layout.options.start_year.clamp(stops.lowest(), stops.highest()), steps - steps.sign())
    none => (if steps > 0 { stops.lowest() } else { stops.highest() }, steps - steps.sign())
  }

  @choose(slot, stops.after(start, steps_left))
}

// Returns none while any slot is blank.
pub fn Contents.value(self) -> Value? {
  if @layout.slots.any(slot => @chosen(slot) is none) { return none }

  Value {
    year: @shown(:year),
    month: @shown(:month),
    day: @shown(:day),
    hour: @hour(),
    minute: @shown(:minute),
    second: @shown(:second),
    duration: if @layout.is_duration() { @duration() } else { none },
  }
}

fn Contents.hour(self) -> Int? {
  hour = try @shown(:hour)
  if @shown(:period) is some(period) { hour_of_day(hour, period) } else { hour }
}

// A unit that the field doesn't have counts as 0.
fn Contents.duration(self) -> Duration {
  hours = (@shown(:days) else 0) * 24 + (@shown(:hours) else 0)
  minutes = hours * 60 + (@shown(:minutes) else 0)
  Duration.from_seconds(minutes * 60 + (@shown(:seconds) else 0))
}
