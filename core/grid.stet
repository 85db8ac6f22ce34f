// The points that a field can hold, with its minutes on a step.

import arrays
import ./layout { Layout }
import ./point { Place, Point, minute_place, places, second_place, slot_at }

pub type Step = Int where 1 <= it <= 60

// Each part runs from its low to its high.
pub data Grid { low: Point, high: Point, step: Step }

pub fn Grid.of(layout: Layout, step: Step) -> Grid {
  Grid {
    low: arrays.map(places, place => ends_at(layout, place).0),
    high: arrays.map(places, place => ends_at(layout, place).1),
    step,
  }
}

fn ends_at(layout: Layout, place: Place) -> (Int, Int) {
  slot = slot_at(layout, place)
  if not layout.has(slot) { return (0, 0) }
  if slot == :hour and layout.has(:period) { return (0, 11) }
  (layout.range(slot).low, layout.range(slot).high)
}

// Returns the last point that's on the step, up to and including one that the field can hold.
pub fn Grid.last_up_to(self, latest: Point) -> Point {
  extra = latest[minute_place].floor_mod(@step)
  if extra == 0 { return latest }

  var last = latest
  last[minute_place] -= extra
  last[second_place] = @high[second_place]
  last
}
