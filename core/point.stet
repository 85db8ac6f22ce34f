// Writes a field's numbers as one row, from the largest part down. Dates, times and durations can
// then all be compared and searched in the same way, whatever the order of their slots.

import ./contents { Contents }
import ./grid { Grid }
import ./layout { Layout, Slot }
import ./value { comes_before }

// An index into a Point, where a smaller place holds a larger part.
pub type Place = Int where 0 <= it < place_count

pub const year_place = 0
pub const month_place = 1
pub const day_place = 2
pub const period_place = 3
pub const hour_place = 4
pub const minute_place = 5
pub const second_place = 6
pub const place_count = 7

// A part is 0 if the field has no slot for it.
pub type Point = [Int; place_count]

const date_slots: [Slot; place_count] = [:year, :month, :day, :period, :hour, :minute, :second]

const duration_slots: [Slot; place_count] = [
  :year,
  :month,
  :days,
  :period,
  :hours,
  :minutes,
  :seconds,
]

pub inline fn by_place<T: Plain>(item: pure fn(Place) -> T) -> [T; place_count] {
  [
    item(year_place),
    item(month_place),
    item(day_place),
    item(period_place),
    item(hour_place),
    item(minute_place),
    item(second_place),
  ]
}

// Returns the slot that would fill a place, whether or not the field has it.
pub fn slot_at(layout: Layout, place: Place) -> Slot {
  if layout.is_duration() { duration_slots[place] } else { date_slots[place] }
}

pub table place_of(slot: Slot) -> Place {
  :year               => year_place
  :month              => month_place
  :day or :days       => day_place
  :period             => period_place
  :hour or :hours     => hour_place
  :minute or :minutes => minute_place
  :second or :seconds => second_place
}

// On a twelve-hour clock 12 comes before 1, so its part is 0. Every other part is its slot's
// number.
pub fn part_of(layout: Layout, slot: Slot, number: Int) -> Int {
  if slot == :hour and layout.has(:period) and number == 12 { 0 } else { number }
}

fn number_of(layout: Layout, slot: Slot, part: Int) -> Int {
  if slot == :hour and layout.has(:period) and part == 0 { 12 } else { part }
}

pub fn point_of(contents: Contents) -> Point {
  by_place(place => {
    slot = slot_at(contents.layout, place)
    part_of(contents.layout, slot, contents.shown(slot) else 0)
  })
}

// Makes the slots show a point. The remembered day is kept unless the date changes.
pub fn show_point(edit contents: Contents, point: Point) {
  proved require Grid.of(contents.layout, 1).spans(point)
  claim identical(contents.layout, (old contents).layout)
  claim if (old contents).is_filled() {
    contents.is_filled() and point_of(contents) == point and contents.follows_date(old contents)
  }

  shown = point_of(contents)
  is_same_date = [year_place, month_place, day_place].all(place => shown[place] == point[place])
  for place in 0..place_count {
    invariant identical(contents.layout, (old contents).layout)
    invariant every slot: Slot {
      contents.chosen(slot)
        == if contents.layout.has(slot)
            and place_of(slot) < place
            and not (slot == :day and is_same_date) {
              some(number_of(contents.layout, slot, point[place_of(slot)]))
            } else {
              (old contents).chosen(slot)
            }
    }

    slot = slot_at(contents.layout, place)
    if not contents.layout.has(slot) or (slot == :day and is_same_date) { continue }
    contents.choose(slot, number_of(contents.layout, slot, point[place]))
  }
}

pub fn is_before(a: Point, b: Point) -> Bool { largest_first(a) < largest_first(b) }

inline fn largest_first(point: Point) -> (Int, Int, Int, Int, Int, Int, Int) {
  (
    point[year_place],
    point[month_place],
    point[day_place],
    point[period_place],
    point[hour_place],
    point[minute_place],
    point[second_place],
  )
}

// Points are in the same order as the values that they stand for.
pub proof fn compares_as_values(a: Contents, b: Contents) {
  require identical(a.layout, b.layout)
  claim if a.value() is some(first) and b.value() is some(second) {
    is_before(point_of(a), point_of(b)) == comes_before(first, second)
  }
}
