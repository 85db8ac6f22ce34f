// The points that a field can hold, with its minutes on a step.

import arrays
import ./layout { Layout }
import ./point {
  Place, Point, day_place, minute_place, month_place, places, second_place, slot_at, year_place,
}
import ./value { last_day }

pub type Step = Int where 1 <= it <= 60

// Each part runs from its low to its high, except that a day ends with its month.
pub data Grid { low: Point, high: Point, step: Step }

// The parts that a point has to have. Any will do where there's none.
pub type Pins = [Int?; 7]

pub const no_pins: Pins = [none; 7]

pub fn Grid.of(layout: Layout, step: Step) -> Grid {
  Grid {
    low: arrays.map(places, place => ends_at(layout, place).0),
    high: arrays.map(places, place => ends_at(layout, place).1),
    step,
  }
}

fn ends_at(layout: Layout, place: Place) -> (Int, Int) {
  slot = slot_at(layout, place)
  if not layout.has(slot) { return (0, 0) }
  if slot == :hour and layout.has(:period) { return (0, 11) }
  (layout.range(slot).low, layout.range(slot).high)
}

// Returns the last point that's on the step, up to and including one that the field can hold.
pub fn Grid.last_up_to(self, latest: Point) -> Point {
  extra = latest[minute_place].floor_mod(@step)
  if extra == 0 { return latest }

  var last = latest
  last[minute_place] -= extra
  last[second_place] = @high[second_place]
  last
}

// Returns the first point from this one on that has the pinned parts. It settles one part at a
// time, from the largest down, and carries into the part before whenever one has run out.
pub fn Grid.first_from(self, start: Point, pins: Pins) -> Point? {
  // Without this, the search would try every hour up to the year 9999 before it gave up.
  if pins[minute_place] is some(minute) and minute % @step != 0 { return none }

  var point = start, place = 0
  while place < places.size {
    if @first_part(point, place, pins[place]) is some(part) {
      if part > point[place] { point = restarted(point, place, part) }
      place += 1
    } else {
      if place == 0 { return none }
      place -= 1
      point = restarted(point, place, point[place] + 1)
    }
  }

  point
}

// Returns the lowest part that can follow the point's larger ones, from the point's own part up.
fn Grid.first_part(self, point: Point, place: Place, pin: Int?) -> Int? {
  low = max(point[place], @low[place])
  part = pin else low.round_up(@step_at(place))
  if low <= part <= @high_at(point, place) { part } else { none }
}

pub fn Grid.step_at(self, place: Place) -> Step {
  if place == minute_place { @step } else { 1 }
}

// A field with no year has a year of 0, which is a leap year.
fn Grid.high_at(self, point: Point, place: Place) -> Int {
  if place != day_place or point[month_place] == 0 { return @high[place] }
  min(@high[place], last_day(point[year_place], point[month_place]))
}

// Changes one part, and starts all the smaller ones again.
fn restarted(point: Point, place: Place, part: Int) -> Point {
  arrays.map(places, each => if each < place {
    point[each]
  } else if each == place {
    part
  } else {
    0
  })
}
