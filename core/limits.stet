// Which of a field's values are allowed.

import ./contents { Contents, InputError }
import ./grid { Grid, Pins, Step, has_pins, no_pins, spans_contents }
import ./layout { Layout, Slot }
import ./point { Point, is_before, minute_place, point_of }
import ./value { Value }

// A value is allowed if it's from the earliest to the latest, both included, and its minutes are a
// multiple of the step.
pub data Limits { earliest: Value? = none, latest: Value? = none, minute_step: Int = 1 }

pub type LimitsError =
  | earliest(InputError)
  | latest(InputError)
  | bad_step
  | no_minutes
  | nothing_allowed

LimitsError is Shown {
  fn text(self) -> Text {
    match self {
      :earliest(why) => "the earliest value doesn't fit the field: {why}"
      :latest(why) => "the latest value doesn't fit the field: {why}"
      :bad_step => "the minute step has to be positive and divide 60"
      :no_minutes => "a minute step above 1 needs a slot for minutes"
      :nothing_allowed => "these limits allow no value"
    }
  }
}

// Why a field has no value.
pub type Reason = blank(Slot) | too_early | too_late | off_step

Reason is Shown {
  fn text(self) -> Text {
    match self {
      :blank(slot) => "the {slot.name} slot is blank"
      :too_early => "too early"
      :too_late => "too late"
      :off_step => "off the minute step"
    }
  }
}

// Limits that have been read for one layout. An end that wasn't given is the grid's own.
pub type Allowed {
  pub readonly grid: Grid,
  pub readonly earliest: Point,
  pub readonly latest: Point,
}
  claim @grid.spans(@earliest) and @grid.spans(@latest)
  // Some value is allowed.
  claim not is_before(@grid.last_up_to(@latest), @earliest)

pub fn Allowed.new(layout: Layout, limits: Limits) -> Allowed fails LimitsError {
  claim if succeeds {
    result.grid.is_for(layout) and result.grid.step == limits.minute_step
  }

  claim if succeeds {
    result.earliest == (read_end(layout, limits.earliest) else result.grid.low)
      and result.latest == (read_end(layout, limits.latest) else result.grid.high)
  }

  // Limits whose ends can be read are refused exactly for a bad step, or for allowing nothing.
  claim if read_end(layout, limits.earliest) returns from
      and read_end(layout, limits.latest) returns to {
    succeeds
      == (can_step(layout, limits.minute_step) and any point: Point {
        Grid.of(layout, limits.minute_step).has(point)
          and not (from is some(first) and is_before(point, first))
          and not (to is some(last) and is_before(last, point))
      })
  } else {
    fails
  }

  earliest = read_end(layout, limits.earliest) catch e { fail :earliest(e) }
  latest = read_end(layout, limits.latest) catch e { fail :latest(e) }
  step = Step.of(limits.minute_step) else fail :bad_step
  if 60 % step != 0 { fail :bad_step }
  if step > 1 and not layout.has(:minute) and not layout.has(:minutes) { fail :no_minutes }

  grid = Grid.of(layout, step)
  (from, to) = (earliest else grid.low, latest else grid.high)
  if is_before(grid.last_up_to(to), from) { fail :nothing_allowed }
  Allowed { grid, earliest: from, latest: to }
}

fn read_end(layout: Layout, end: Value?) -> Point? fails InputError {
  claim if succeeds and result is some(point) { Grid.of(layout, 1).spans(point) }

  contents = Contents.holding(layout, try end)
  proof spans_contents(Grid.of(layout, 1), contents)
  point_of(contents)
}

// Returns the first thing that's wrong with a filled field's point, or none if it's allowed.
pub fn Allowed.objection(self, point: Point) -> Reason? {
  if is_before(point, @earliest) { return :too_early }
  if is_before(@latest, point) { return :too_late }
  if point[minute_place] % @grid.step != 0 { return :off_step }
  none
}

// Returns the first allowed point from this one on, or the last allowed one if none is that late.
pub fn Allowed.corrected(self, point: Point) -> Point {
  proved require @grid.spans(point)
  claim @is_correction(result, point)

  start = if is_before(point, @earliest) { @earliest } else { point }
  @first_from(start, no_pins) else @last()
}

// Whether some allowed point has the pinned parts.
pub fn Allowed.has_any(self, pins: Pins) -> Bool {
  claim result == @offers(pins)

  @first_from(@earliest, pins) is not none
}

fn Allowed.first_from(self, start: Point, pins: Pins) -> Point? {
  proved require @grid.spans(start)

  found = try @grid.first_from(start, pins)
  if is_before(@latest, found) { none } else { found }
}

pub fn Allowed.first(self) -> Point {
  claim @has(result) and every other: Point {
    if @has(other) { not is_before(other, result) }
  }

  @corrected(@earliest)
}

pub fn Allowed.last(self) -> Point {
  claim @has(result) and every other: Point {
    if @has(other) { not is_before(result, other) }
  }

  @grid.last_up_to(@latest)
}

spec fn can_step(layout: Layout, step: Int) -> Bool {
  step == 1 or (1 < step <= 60 and 60 % step == 0 and (layout.has(:minute) or layout.has(:minutes)))
}

pub spec fn Allowed.has(self, point: Point) -> Bool {
  @grid.has(point) and not is_before(point, @earliest) and not is_before(@latest, point)
}

pub spec fn Allowed.offers(self, pins: Pins) -> Bool {
  any point: Point { @has(point) and has_pins(point, pins) }
}

// Whether a point is the first allowed one from `shown` on, or the last allowed one if there's
// none.
pub spec fn Allowed.is_correction(self, point: Point, shown: Point) -> Bool {
  @has(point) and every other: Point {
    if @has(other) and is_before(point, shown) {
      not is_before(point, other)
    } else if @has(other) {
      is_before(other, shown) or not is_before(other, point)
    } else {
      true
    }
  }
}
