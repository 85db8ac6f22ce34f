// Pastes texts that look like one thing and say another, into a field that's already filled.

import ./helpers { after_paste, drawn, expect_refused, holding, january_6, typed, unreadable }

fn time_in_minute_second(text: Str) -> Text {
  after_paste(holding([:minute, :second], january_6), text)
}

test time_in_minute_second {
  "12:30"    => "[12] 30"
  "45:07"    => "[45] 07"
  "5 : 07"   => "[05] 07"
  "12:60"    => "the second slot can't hold that number"
  "12:30 pm" => "the field has no hour slot"
  "1:12:30"  => "the field has no hour slot"
  ":30"      => unreadable
  "12:"      => unreadable
}

fn colon_between_date_and_time(text: Str) -> Text {
  after_paste(holding([:year, :month, :day, :hour, :minute, :second], january_6), text)
}

// A colon can't join a date to its time, unless it has spaces around it.
test colon_between_date_and_time {
  "2027-03-07:09:30"       => unreadable
  "2027/03/07:09:30"       => unreadable
  "2027.03.07:09:30"       => unreadable
  "2027-Mar-07:09:30"      => unreadable
  "2027-03-07 : 09:30"     => "[2027] 03 07 09 30 00"
  "2027-03-07T09:30"       => "[2027] 03 07 09 30 00"
  "2027-03-07-09:10:15"    => "[2027] 03 07 09 10 15"
  "2027. Mar. 7. 09:10:15" => "[2027] 03 07 09 10 15"
  "Mar. 7. 2027. 09:10:15" => "[2027] 03 07 09 10 15"
  "2027-03 07:09:30"       => "[2027] 03 06 07 09 30"
}

test "a day that a colon joins to a time isn't its hour, even in a field with no seconds" {
  expect_refused(
    holding([:month, :day, :year, :hour, :minute], january_6),
    each("2027-03-07:09:00", "2027-03-07:9pm"),
  )
}

test "a time with colons can follow a day and a month closely" {
  field = holding([:day, :month, :hour, :minute], january_6)
  expect after_paste(field, each("7.3.21:03", "7/3/21:03", "7-3-9:03pm", "7. 3. 21:03:00"))
    == "[07] 03 21 03"
  expect_refused(field, each("7.3.21:09:00", "7/3/21:9pm"))
}

test "a text that's too long is refused if it's pasted, but starts the last slot again if typed" {
  expect_refused(holding([:hour, :minute], january_6), "9:30:15")
  expect drawn(typed([:hour, :minute], "9:30:15")) == "09 [15]"
}
