// Pastes signs, unusual spaces, other scripts' digits and huge texts, into every kind of field.

import segmented { Field, Slot }
import ../helpers { after_paste, blank_date, blank_date_and_time, blank_duration, unreadable }

test "a minus sign isn't dropped" {
  expect after_paste(blank_duration, "- 1:30:00") == unreadable
  expect after_paste(Field.new([:hours, :minutes]), "1 - 2") == unreadable
  expect after_paste(Field.new([:day, :month]), "--01-06") == unreadable
  expect after_paste(blank_date, "1.-6.2027") == unreadable
}

test "a sign is refused after any separator" {
  separator = each("/", "-", ".", ":", ",", " ", "\u{a0}", "\t")
  expect after_paste(blank_date, each("{separator}-1/6", "1{separator}-6")) == unreadable
}

test "the kind of space, the digits' script and direction marks make no difference" {
  space = each(" ", "\u{a0}", "\u{202f}", "\u{2009}")
  digits = each("0123456789", "０１２３４５６７８９", "٠١٢٣٤٥٦٧٨٩").char_list()
  direction = each("", "\u{200e}")
  for text in [
    "Jan 6, 2027 3:45 PM",
    "2027-01-06T09:30",
    "1 / 6",
    "1:30:00",
    "1 h 30 min",
    "1.5h",
    "PT90M",
    "1h 500ns",
    "-1h",
  ] {
    var dressed = ""
    for char in text.chars {
      dressed += direction
      dressed += match char.to_digit(10) {
        some(digit) => "{digits[digit]}"
        none => if char == ' ' { "{space}" } else { "{char}" }
      }
    }

    expect after_paste(blank_duration, dressed) == after_paste(blank_duration, text)
    expect after_paste(blank_date_and_time, dressed) == after_paste(blank_date_and_time, text)
  }
}

test "a huge paste is refused" {
  text = each("1", "1/", "1:", "a", "Jan ").repeat(200_000)
  var field = Field.new(each([Slot.month, :day, :year], [:hours, :minutes, :seconds]))
  expect field.paste(text) fails _
}
