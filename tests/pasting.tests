import segmented { Field, Options, Slot }
import time { Date }
import ./helpers { drawn, press, typed }

// Returns a blank field as it's drawn after a paste, or else why the paste was refused.
fn after_paste(slots: [Slot], text: Str, options: Options = Options {}) -> Text {
  var field = Field.new(slots, options)
  field.paste(text) catch e {
    expect drawn(field) == drawn(Field.new(slots, options))
    return "{e}"
  }

  drawn(field)
}

const unreadable = "the text isn't in a form that this field reads"

fn month_first(text: Str) -> Text { after_paste([:month, :day, :year], text) }

test month_first {
  "1/6/2027"                             => "[01] 06 2027"
  "01062027"                             => "[01] 06 2027"
  "2027-01-06"                           => "[01] 06 2027"
  "January 6, 2027"                      => "[01] 06 2027"
  "6-sept.-2027"                         => "[09] 06 2027"
  "\t1/6/2027\r\n"                       => "[01] 06 2027"
  "\u{200e}1/\u{200e}6/\u{200e}２０２７" => "[01] 06 2027"
  "1/6"                                  => "[01] 06 yyyy"
  "Feb 29"                               => "[02] 29 yyyy"
  "2/29/2027"                            => "the day slot can't hold that number"
  "13/6/2027"                            => "the month slot can't hold that number"
  "1/6/27"                               => "the year slot can't hold that number"
  "1/6/0000"                             => "the year slot can't hold that number"
  "1/6/2027/4"                           => unreadable
  "Jan Feb"                              => unreadable
  "ju 6"                                 => unreadable
  "tomorrow"                             => unreadable
  "-1"                                   => unreadable
  "+1"                                   => unreadable
  " / "                                  => unreadable
  ""                                     => unreadable
}

test "numbers follow the field's order, unless they're in ISO's form" {
  expect after_paste([:day, :month, :year], "1/6/2027") == "[01] 06 2027"
  expect after_paste([:day, :month, :year], "2027-01-06") == "[06] 01 2027"
  expect after_paste([:month, :year], "2027-01-06") == "the field has no day slot"
}

test "a lone number goes in the active slot, in place of what was being typed" {
  var field = typed([:month, :day, :year], "121")
  field.paste("25")
  expect drawn(field) == "12 [25] yyyy"
}

test "a pasted day has to exist in the month that's showing" {
  var field = typed([:month, :day], "41")
  expect field.paste("31") fails :out_of_range(:day)
  expect drawn(field) == "04 [1]"
}

test "a pasted month keeps the day in mind, as a spun one does" {
  var field = typed([:month, :day], "0131")
  field.paste("February")
  expect drawn(field) == "02 [29]"
  press(edit field, [:left, :down])
  expect drawn(field) == "[01] 31"
}

test "any date can be pasted as it's printed, or as it's shown" (date: Date) {
  var field =
    Field.new(each([Slot.month, :day, :year], [:day, :month, :year], [:year, :day, :month]))
  if date.year == 0 {
    expect field.paste("{date}") fails :out_of_range(:year)
    return
  }

  field.paste("{date}")
  expect field.value()?.date() == date
  shown = field.segments().map(part => part.text).join(each("/", ""))
  field.clear()
  field.paste(shown)
  expect field.value()?.date() == date
}
