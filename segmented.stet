// Edits a date, a time or a duration as a row of small slots, which are typed into or spun.

pub module

must not panic

import ./core/layout

pub type Year = layout.Year

pub type Slot = layout.Slot
pub type HourCycle = layout.HourCycle
pub type Options = layout.Options
pub type LayoutError = layout.LayoutError
