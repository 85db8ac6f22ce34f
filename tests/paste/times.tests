// Pastes a time, on either clock.

import segmented { Field, Options }
import time { TimeOfDay }
import ../helpers {
  after_paste, bad_hour, bad_minute, blank_time, holding, january_6, twelve_hour, unreadable,
}

fn time_on_twelve_hours(text: Str) -> Text { after_paste(blank_time, text) }

test time_on_twelve_hours {
  "3:45 PM"          => "[03] 45 PM"
  "3:45\u{202f}a.m." => "[03] 45 AM"
  "3.45p"            => "[03] 45 PM"
  "0345pm"           => "[03] 45 PM"
  "3pm"              => "[03] 00 PM"
  "3:45"             => "[03] 45 --"
  "15:45"            => "[03] 45 PM"
  "15:45 PM"         => "[03] 45 PM"
  "0:45"             => "[12] 45 AM"
  "3:45:00 PM"       => "[03] 45 PM"
  "pm"               => "[hh] mm PM"
  "3:45:10 PM"       => "the field has no second slot"
  "15:45 AM"         => bad_hour
  "0:45 PM"          => bad_hour
  "24:00"            => bad_hour
  "3:60"             => bad_minute
  "3:45 AM PM"       => unreadable
  ":45"              => unreadable
  "3:4 5:6"          => unreadable
}

test "every hour can be pasted from either clock into either" {
  hour = each(0..24)
  var field = Field.new([:hour, :minute], each(Options {}, twelve_hour))
  field.paste("{(hour + 11) % 12 + 1}:30 {if hour < 12 { "AM" } else { "PM" }}")
  expect field.value()?.time() == TimeOfDay.of(hour, 30, 0)
  field.paste("{hour}:45")
  expect field.value()?.time() == TimeOfDay.of(hour, 45, 0)
}

fn time_in_minute_second(text: Str) -> Text {
  after_paste(holding([:minute, :second], january_6), text)
}

test time_in_minute_second {
  "12:30"    => "[12] 30"
  "45:07"    => "[45] 07"
  "5 : 07"   => "[05] 07"
  "12:60"    => "the second slot can't hold that number"
  "12:30 pm" => "the field has no hour slot"
  "1:12:30"  => "the field has no hour slot"
  ":30"      => unreadable
  "12:"      => unreadable
}
