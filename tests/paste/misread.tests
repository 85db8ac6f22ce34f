// The pastes that README.md lists as misread. These are known limits and not rules, so whoever
// mends one should take it out of both this file and that table.

import segmented { Field, Slot }
import ../helpers { after_paste, holding, january_6 }

fn misread(slots: List<Slot>, text: Str) -> Text { after_paste(holding(slots, january_6), text) }

test misread {
  [:hour, :minute], "9-5"                                     => "[09] 05"
  [:month, :day, :year], "Dec 2026-27"                        => "[12] 27 2026"
  [:month, :day, :year, :hour, :minute], "9.30 - 10:30am"     => "[09] 30 2027 10 30"
  [:month, :day, :year, :hour, :minute], "Mar 7:9pm"          => "[03] 06 2027 19 09"
  [:month, :day, :year, :hour, :minute], "Mar 2027 3 : 10 pm" => "[03] 03 2027 22 00"
  [:hour, :minute, :second], "7.3. 4pm"                       => "[19] 03 04"
  [:hour, :minute, :second, :year, :month, :day], "15.10 07-Nov-2027" => "[15] 10 07 2027 11 06"
  [:month, :day, :year, :hour, :minute, :second], "Jan 6, 2027 15.30-05" => "[01] 06 2027 15 30 05"
}

test "a duration with an empty first part is misread, with its units shifted" {
  expect after_paste(Field.new([:hours, :minutes]), ":05:30") == "[05] 30"
}
