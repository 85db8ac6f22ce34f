import segmented { Field, Key, Options, Slot }

pub const twelve_hour = Options { clock: :twelve_hour }

// Draws a field on one line, with brackets around its active slot.
pub fn drawn(field: Field) -> Text {
  field.segments().map(part => if part.is_active { "[{part.text}]" } else { part.text }).join(" ")
}

// Returns a new field, after a text has been typed into it.
pub fn typed(slots: [Slot], text: Str, options: Options = Options {}) -> Field {
  var field = Field.new(slots, options)
  _ = field.type_text(text)
  field
}

// Presses keys that the field has to accept.
pub fn press(edit field: Field, keys: [Key]) {
  for key in keys { expect field.press(key) }
}

// Returns a blank field as it's drawn after a paste, or else why the paste was refused.
pub fn after_paste(slots: [Slot], text: Str, options: Options = Options {}) -> Text {
  var field = Field.new(slots, options)
  field.paste(text) catch e {
    expect drawn(field) == drawn(Field.new(slots, options))
    return "{e}"
  }

  drawn(field)
}

pub const unreadable = "the text isn't in a form that this field reads"
