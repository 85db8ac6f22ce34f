// Which of a field's values are allowed.

import ./contents { Contents, InputError }
import ./grid { Grid, Pins, Step, no_pins }
import ./layout { Layout, Slot }
import ./point { Point, is_before, minute_place, point_of }
import ./value { Value }

// A value is allowed if it's from the earliest to the latest, both included, and its minutes are a
// multiple of the step.
pub data Limits { earliest: Value? = none, latest: Value? = none, minute_step: Int = 1 }

pub type LimitsError =
  | earliest(InputError)
  | latest(InputError)
  | bad_step
  | no_minutes
  | nothing_allowed

LimitsError is Shown {
  fn text(self) -> Text {
    match self {
      :earliest(why) => "the earliest value doesn't fit the field: {why}"
      :latest(why) => "the latest value doesn't fit the field: {why}"
      :bad_step => "the minute step has to be positive and divide 60"
      :no_minutes => "a minute step above 1 needs a slot for minutes"
      :nothing_allowed => "these limits allow no value"
    }
  }
}

// Why a field has no value.
pub type Reason = blank(Slot) | too_early | too_late | off_step

Reason is Shown {
  fn text(self) -> Text {
    match self {
      :blank(slot) => "the {slot.name} slot is blank"
      :too_early => "too early"
      :too_late => "too late"
      :off_step => "off the minute step"
    }
  }
}

// Limits that have been read for one layout. An end that wasn't given is the grid's own.
pub type Allowed {
  pub readonly grid: Grid,
  pub readonly earliest: Point,
  pub readonly latest: Point,
}

pub fn Allowed.new(layout: Layout, limits: Limits) -> Allowed fails LimitsError {
  earliest = read_end(layout, limits.earliest) catch e { fail :earliest(e) }
  latest = read_end(layout, limits.latest) catch e { fail :latest(e) }
  step = Step.of(limits.minute_step) else fail :bad_step
  if 60 % step != 0 { fail :bad_step }
  if step > 1 and not layout.has(:minute) and not layout.has(:minutes) { fail :no_minutes }

  grid = Grid.of(layout, step)
  (from, to) = (earliest else grid.low, latest else grid.high)
  if is_before(grid.last_up_to(to), from) { fail :nothing_allowed }
  Allowed { grid, earliest: from, latest: to }
}

fn read_end(layout: Layout, end: Value?) -> Point? fails InputError {
  point_of(Contents.holding(layout, try end))
}

// Returns the first thing that's wrong with a filled field's point, or none if it's allowed.
pub fn Allowed.objection(self, point: Point) -> Reason? {
  if is_before(point, @earliest) { return :too_early }
  if is_before(@latest, point) { return :too_late }
  if point[minute_place] % @grid.step != 0 { return :off_step }
  none
}

// Returns the first allowed point from this one on, or the last allowed one if none is that late.
pub fn Allowed.corrected(self, point: Point) -> Point {
  start = if is_before(point, @earliest) { @earliest } else { point }
  @first_from(start, no_pins) else @last()
}

// Whether some allowed point has the pinned parts.
pub fn Allowed.has_any(self, pins: Pins) -> Bool { @first_from(@earliest, pins) is not none }

fn Allowed.first_from(self, start: Point, pins: Pins) -> Point? {
  found = try @grid.first_from(start, pins)
  if is_before(@latest, found) { none } else { found }
}

pub fn Allowed.first(self) -> Point { @corrected(@earliest) }

pub fn Allowed.last(self) -> Point { @grid.last_up_to(@latest) }
