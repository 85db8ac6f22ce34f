import segmented { Field, InputError, Key, Limits, Options, Slot, Value }

pub const twelve_hour = Options { clock: :twelve_hour }

// Draws a field on one line, with brackets around its active slot.
pub fn drawn(field: Field) -> Text {
  field.segments().map(part => if part.is_active { "[{part.text}]" } else { part.text }).join(" ")
}

// Returns a new field, after a text has been typed into it.
pub fn typed(slots: [Slot], text: Str, options: Options = Options {}) -> Field {
  var field = Field.new(slots, options)
  _ = field.type_text(text)
  field
}

// Presses keys that the field has to accept.
pub fn press(edit field: Field, keys: [Key]) {
  for key in keys { expect field.press(key) }
}

// Returns a new field that has been set to a value.
pub fn holding(slots: [Slot], value: Value, options: Options = Options {}) -> Field {
  var field = Field.new(slots, options)
  field.set(value)
  field
}

// Returns why a paste was refused, if it was, after checking that it then changed nothing.
pub fn try_paste(edit field: Field, text: Str) -> InputError? {
  before = copy field
  field.paste(text) catch e {
    expect field.segments() == before.segments()
    return e
  }

  none
}

// Returns a field as it's drawn after a paste, or else why the paste was refused.
pub fn after_paste(take field: Field, text: Str) -> Text {
  if try_paste(edit field, text) is some(why) { "{why}" } else { drawn(field) }
}

// Any reason will do.
pub fn expect_refused(take field: Field, text: Str) {
  if try_paste(edit field, text) is none {
    panic("{text} in {field.segments().map(segment => segment.slot)} gave {drawn(field)}")
  }
}

pub const blank_date = Field.new([:month, :day, :year])
pub const blank_time = Field.new([:hour, :minute], twelve_hour)
pub const blank_date_and_time = Field.new([:month, :day, :year, :hour, :minute, :second])
pub const blank_duration = Field.new([:hours, :minutes, :seconds])

pub const unreadable = "the text isn't in a form that this field reads"
pub const too_precise = "the duration isn't a whole number of the field's smallest unit"
pub const bad_year = "the year slot can't hold that number"
pub const bad_month = "the month slot can't hold that number"
pub const bad_day = "the day slot can't hold that number"
pub const bad_hour = "the hour slot can't hold that number"
pub const bad_minute = "the minute slot can't hold that number"

pub const january_6 = Value { year: 2027, month: 1, day: 6, hour: 15, minute: 45, second: 0 }

pub fn date(year: Int, month: Int, day: Int) -> Value { Value { year, month, day } }

pub fn at(hour: Int, minute: Int) -> Value { Value { hour, minute } }

pub const first_quarter = Limits { earliest: date(2027, 1, 6), latest: date(2027, 3, 20) }
pub const office_hours = Limits { earliest: at(9, 0), latest: at(17, 0), minute_step: 15 }

// Returns a blank field that has limits.
pub fn limited(slots: [Slot], limits: Limits, options: Options = Options {}) -> Field {
  var field = Field.new(slots, options)
  field.set_limits(limits)
  field
}

// Draws a field, followed by why it has no value if it has none.
pub fn judged(field: Field) -> Text {
  expect (field.value() is none) == (field.why_no_value() is not none)
  if field.why_no_value() is some(reason) { "{drawn(field)}: {reason}" } else { drawn(field) }
}
