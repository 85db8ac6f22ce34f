// Laws about several calls. This file has no "pub module" line, so users can't import it.

import ./segmented { Field }

// Spinning the month or the year away and back, however far, restores the whole value.
pub fn spin_away_and_back(edit field: Field, steps: i32) {
  require field.active() is :month | :year and field.value() is not none
  claim field.value() == (old field).value()

  field.spin(steps)
  field.spin(-Int(steps))
}
