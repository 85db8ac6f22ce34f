// The points that a field can hold, with its minutes on a step.

import ./contents { Contents }
import ./layout { Layout, largest_in_any_slot }
import ./point {
  Place, Point, by_place, day_place, hour_place, is_before, minute_place, month_place, period_place,
  place_count, point_of, second_place, slot_at, year_place,
}
import ./value { day_exists, last_day }

pub type Step = Int where 1 <= it <= 60

// Each part runs from its low to its high, except that a day ends with its month.
pub type Grid { pub readonly low: Point, pub readonly high: Point, pub readonly step: Step }
  claim every place in 0..place_count {
    0 <= @low[place] <= 1 and @low[place] <= @high[place] <= largest_in_any_slot
  }
  claim @high[month_place] <= 12 and @low[minute_place] == 0

// The parts that a point has to have. Any will do where there's none.
pub type Pins = [Int?; place_count]

pub const no_pins: Pins = [none; place_count]

// A search carries by adding 1 to a part, which may then be just past all that its slot can hold.
const largest_carried = largest_in_any_slot + 1

pub fn Grid.of(layout: Layout, step: Step) -> Grid {
  claim result.is_for(layout) and result.step == step

  Grid {
    low: by_place(place => ends_at(layout, place).0),
    high: by_place(place => ends_at(layout, place).1),
    step,
  }
}

fn ends_at(layout: Layout, place: Place) -> (Int, Int) {
  slot = slot_at(layout, place)
  if not layout.has(slot) { return (0, 0) }
  if slot == :hour and layout.has(:period) { return (0, 11) }
  (layout.range(slot).low, layout.range(slot).high)
}

// Returns the last point that's on the step, up to and including one that the field can hold.
pub fn Grid.last_up_to(self, latest: Point) -> Point {
  proved require @spans(latest)
  claim @has(result) and not is_before(latest, result)
  claim every other: Point {
    if @has(other) and not is_before(latest, other) { not is_before(result, other) }
  }

  extra = latest[minute_place].floor_mod(@step)
  if extra == 0 { return latest }

  var last = latest
  last[minute_place] -= extra
  last[second_place] = @high[second_place]
  last
}

// Returns the first point from this one on that has the pinned parts. It settles one part at a
// time, from the largest down, and carries into the part before whenever one has run out.
pub fn Grid.first_from(self, start: Point, pins: Pins) -> Point? {
  proved require @spans(start)
  claim terminates
  claim if result is some(found) { @is_match(found, start, pins) }
  claim every other: Point {
    if @is_match(other, start, pins) { result is some(found) and not is_before(other, found) }
  }

  // Without this, the search would try every hour up to the year 9999 before it gave up.
  if pins[minute_place] is some(minute) and minute % @step != 0 { return none }

  var point = start, place = 0
  while place < place_count {
    invariant 0 <= place <= place_count
      and every each in 0..place_count { 0 <= point[each] <= largest_carried }
    invariant every each in 0..place { @fits(point, each) and is_pinned(point, each, pins) }
    invariant not is_before(point, start)
    decreases (
      room(point, year_place),
      room(point, month_place),
      room(point, day_place),
      room(point, period_place),
      room(point, hour_place),
      room(point, minute_place),
      room(point, second_place),
      place_count - place,
    )
    invariant every other: Point {
      if @is_match(other, start, pins) { not is_before(other, point) }
    }

    if @first_part(point, place, pins[place]) is some(part) {
      if part > point[place] { point = restarted(point, place, part) }
      place += 1
    } else {
      if place == 0 { return none }
      place -= 1
      point = restarted(point, place, point[place] + 1)
    }
  }

  point
}

// Returns the lowest part that can follow the point's larger ones, from the point's own part up.
fn Grid.first_part(self, point: Point, place: Place, pin: Int?) -> Int? {
  proved require point[place] <= largest_carried and every each in 0..place { @fits(point, each) }

  low = max(point[place], @low[place])
  part = pin else low.round_up(@step_at(place))
  if low <= part <= @high_at(point, place) { part } else { none }
}

pub fn Grid.step_at(self, place: Place) -> Step {
  if place == minute_place { @step } else { 1 }
}

// A field with no year has a year of 0, which is a leap year.
fn Grid.high_at(self, point: Point, place: Place) -> Int {
  proved require every each in 0..place { @fits(point, each) }

  if place != day_place or point[month_place] == 0 { return @high[place] }
  min(@high[place], last_day(point[year_place], point[month_place]))
}

// Changes one part, and starts all the smaller ones again.
fn restarted(point: Point, place: Place, part: Int) -> Point {
  by_place(each => if each < place { point[each] } else if each == place { part } else { 0 })
}

pub spec fn Grid.is_for(self, layout: Layout) -> Bool {
  every place in 0..place_count { (@low[place], @high[place]) == ends_at(layout, place) }
}

// Whatever a filled field shows is in its grid, so a search of the grid misses nothing.
pub proof fn spans_contents(grid: Grid, contents: Contents) {
  require grid.is_for(contents.layout) and contents.is_filled()
  claim grid.spans(point_of(contents))
}

// Whether a point is one that the field can hold, on the step or not.
pub spec fn Grid.spans(self, point: Point) -> Bool {
  (every place in 0..place_count { @low[place] <= point[place] <= @high[place] })
    and has_real_day(point)
}

pub spec fn Grid.has(self, point: Point) -> Bool {
  @spans(point) and point[minute_place] % @step == 0
}

// How much more a part could grow during a search.
spec fn room(point: Point, place: Place) -> Int { largest_carried - point[place] }

spec fn has_real_day(point: Point) -> Bool {
  point[month_place] == 0
    or point[day_place] == 0
    or day_exists(point[year_place], point[month_place], point[day_place])
}

pub spec fn has_pins(point: Point, pins: Pins) -> Bool {
  every place in 0..place_count { is_pinned(point, place, pins) }
}

spec fn is_pinned(point: Point, place: Place, pins: Pins) -> Bool {
  pins[place] is none or pins[place] == point[place]
}

spec fn Grid.is_match(self, point: Point, start: Point, pins: Pins) -> Bool {
  @has(point) and has_pins(point, pins) and not is_before(point, start)
}

// Whether one part of a point can follow its larger ones.
spec fn Grid.fits(self, point: Point, place: Place) -> Bool {
  @low[place] <= point[place] <= @high[place]
    and (place != day_place or has_real_day(point))
    and (place != minute_place or point[place] % @step == 0)
}
