// Which slots a field has, in what order, and which numbers each of them can hold.

// The period is AM or PM, and the plural slots are those of a duration. A blank slot shows its
// filler once for each character of its width.
pub table Slot | filler: Str {
  year         | "y"
  month        | "m"
  day          | "d"
  hour         | "h"
  minute       | "m"
  second       | "s"
  period       | "-"
  days         | "d"
  hours        | "h"
  minutes      | "m"
  seconds      | "s"
}

pub fn Slot.is_date(self) -> Bool { self is :year | :month | :day }

pub fn Slot.is_duration(self) -> Bool { self is :days | :hours | :minutes | :seconds }

// The numbers that the period holds.
pub const am = 0
pub const pm = 1

pub type HourCycle = twelve_hour | twenty_four_hour
pub type Year = Int where 1 <= it <= 9999

// Eight digits of days would be more than a Duration can hold.
pub type Width = Int where 1 <= it <= 7

pub data Options {
  clock: HourCycle = :twenty_four_hour,
  // What a blank year becomes when it's first spun. Most callers will pass the current year.
  start_year: Year = 2000,
  // How many digits a duration's largest unit has. It doesn't stop at 23 or 59, as the others do.
  leading_digits: Width = 2,
}

pub type LayoutError = no_slots | repeated(Slot) | stray_period | mixed | skipped(Slot)

LayoutError is Shown {
  fn text(self) -> Text {
    match self {
      :no_slots => "a field needs at least one slot"
      :repeated(slot) => "the {slot.name} slot is listed twice"
      :stray_period => "a period slot needs an hour slot and a twelve-hour clock"
      :mixed => "a duration can't share a field with a date or a time"
      :skipped(slot) => "a duration can't skip its {slot.name} slot"
    }
  }
}

// The numbers that a slot can hold, with both ends included, and how many digits it shows.
pub data Range { low: Int, high: Int, width: Width }
  where 0 <= low <= 1 and low <= high <= largest_number(width)

pub fn Range.has(self, number: Int) -> Bool { @low <= number <= @high }

pub type Layout { pub readonly slots: List<Slot>, pub readonly options: Options }
  claim @slots.size > 0
  claim @slots.has(:period) == (@slots.has(:hour) and @options.clock == :twelve_hour)
  claim every slot in @slots { slot.is_duration() == @slots[0].is_duration() }
  claim skipped_unit(@slots) is none

// A twelve-hour clock that wasn't given a period gets one, after the last slot of its time.
pub fn Layout.new(slots: [Slot], options: Options) -> Layout fails LayoutError {
  if slots.is_empty() { fail :no_slots }
  for index, slot in slots {
    if slots[..index].has(slot) { fail :repeated(slot) }
  }

  if slots.any(slot => slot.is_duration() != slots[0].is_duration()) { fail :mixed }
  if skipped_unit(slots) is some(slot) { fail :skipped(slot) }

  needs_period = slots.has(:hour) and options.clock == :twelve_hour
  if slots.has(:period) and not needs_period { fail :stray_period }

  var all = copy slots
  if needs_period and not slots.has(:period) {
    last = slots.find_last_where(slot => slot is :hour | :minute | :second)
      else panic("there is an hour slot")
    all.insert(last + 1, :period)
  }

  Layout { slots: all, options }
}

// Returns a unit of a duration that's missing between two others. Without it, most of the durations
// up to the field's longest couldn't be entered.
fn skipped_unit(slots: [Slot]) -> Slot? {
  if slots.has(:days) and not slots.has(:hours) and (slots.has(:minutes) or slots.has(:seconds)) {
    return :hours
  }

  if slots.has(:hours) and not slots.has(:minutes) and slots.has(:seconds) {
    :minutes
  } else {
    none
  }
}

pub fn Layout.is_duration(self) -> Bool { @slots[0].is_duration() }

pub fn Layout.has(self, slot: Slot) -> Bool { @slots.has(slot) }

// Whether the field has both slots, with the first somewhere to the left of the second.
pub fn Layout.precedes(self, first: Slot, second: Slot) -> Bool {
  claim result == any left in 0..@slots.size {
    @slots[left] == first and not @slots[..=left].has(second) and @has(second)
  }

  @slots.find(first) is some(left) and @slots.find(second) is some(right) and left < right
}

// Returns the layout with its date's slots in another order, and every other slot where it was. A
// date's slot that isn't listed comes after those that are. Returns none if one is listed that the
// field doesn't have.
pub fn Layout.with_date_order(self, order: [Slot]) -> Layout? {
  var rest = order + @slots.filter(slot => slot.is_date() and not order.has(slot))
  var slots = copy @slots
  for edit slot in slots {
    if slot.is_date() {
      slot = try rest.first()
      _ = rest.remove(0)
    }
  }

  if not rest.is_empty() { return none }
  Layout.new(slots, @options) catch _ { none }
}

// Returns all that a slot can ever hold. The month and the year may narrow the day's range.
pub fn Layout.range(self, slot: Slot) -> Range {
  match slot {
    :year => Range { low: 1, high: 9999, width: 4 }
    :month => Range { low: 1, high: 12, width: 2 }
    :day => Range { low: 1, high: 31, width: 2 }
    :hour if @options.clock == :twelve_hour => Range { low: 1, high: 12, width: 2 }
    :hour => Range { low: 0, high: 23, width: 2 }
    :minute | :second => Range { low: 0, high: 59, width: 2 }
    :period => Range { low: am, high: pm, width: 2 }
    :hours if @has(:days) => Range { low: 0, high: 23, width: 2 }
    :minutes if @has(:hours) => Range { low: 0, high: 59, width: 2 }
    :seconds if @has(:minutes) => Range { low: 0, high: 59, width: 2 }
    :days | :hours | :minutes | :seconds => {
      width = @options.leading_digits
      Range { low: 0, high: largest_number(width), width }
    }
  }
}

// A year needs all of its digits, since someone who stops at 27 doesn't mean the year 27.
pub fn Layout.fewest_digits(self, slot: Slot) -> Int {
  if slot == :year { @range(slot).width } else { 1 }
}

// No slot holds more than this, which fills the greatest Width.
pub const largest_in_any_slot = 9_999_999

pub table largest_number(digits: Int) -> Int {
  0    => 0
  1    => 9
  2    => 99
  3    => 999
  4    => 9999
  5    => 99_999
  6    => 999_999
  else => largest_in_any_slot
}
