import segmented { Field, Key, Options }

pub const twelve_hour = Options { clock: :twelve_hour }

// Draws a field on one line, with brackets around its active slot.
pub fn drawn(field: Field) -> Text {
  field.segments().map(part => if part.is_active { "[{part.text}]" } else { part.text }).join(" ")
}

// Presses keys that the field has to accept.
pub fn press(edit field: Field, keys: [Key]) {
  for key in keys { expect field.press(key) }
}
