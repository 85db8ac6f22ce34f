// Pastes a date and a time with something other than a space between them, such as a T or a colon.

import segmented { Field, Slot }
import ../helpers {
  after_paste, blank_date_and_time, expect_refused, holding, january_6, unreadable,
}
import ./every_order { Clockface, check, date_slots, dates, orders, time_slots, times }

test "any spaced mark can stand between a date and its time" {
  mark = each(" : ", " / ", " - ", ", ")
  for order in orders(date_slots + time_slots) {
    if not (time_slots + [Slot.month, :day]).all(slot => order.has(slot)) { continue }
    field = Clockface.twenty_four.field(order)
    in_date = order.filter(slot => date_slots.has(slot))
    for date in dates(in_date) {
      for (time, in_time) in times {
        check(field, date + mark + time, in_date + in_time)
        check(field, time + mark + date, in_date + in_time)
      }
    }
  }
}

test "the hour after a T isn't a day" {
  expect after_paste(blank_date_and_time, "2027-01T09") == unreadable
}

test "a T is only read between an ISO date and its time" {
  date = each("2027-01", "2027-01-06")
  text = date + each("", " 09", " 09:30", " 09:30:10")
  for at in 0..=text.size {
    is_between = text.has(':') and date.size <= at <= date.size + 1
    var field = Field.new([:month, :day, :year, :hour, :minute, :second])
    with_t = "{text[..at]}T{text[at..]}"
    if is_between {
      expect after_paste(blank_date_and_time, with_t) == after_paste(blank_date_and_time, text)
    } else {
      expect field.paste(with_t) fails _
    }
  }
}

fn colon_between_date_and_time(text: Str) -> Text {
  after_paste(holding([:year, :month, :day, :hour, :minute, :second], january_6), text)
}

// A colon can't join a date to its time, unless it has spaces around it.
test colon_between_date_and_time {
  "2027-03-07:09:30"       => unreadable
  "2027/03/07:09:30"       => unreadable
  "2027.03.07:09:30"       => unreadable
  "2027-Mar-07:09:30"      => unreadable
  "2027-03-07 : 09:30"     => "[2027] 03 07 09 30 00"
  "2027-03-07T09:30"       => "[2027] 03 07 09 30 00"
  "2027-03-07-09:10:15"    => "[2027] 03 07 09 10 15"
  "2027. Mar. 7. 09:10:15" => "[2027] 03 07 09 10 15"
  "Mar. 7. 2027. 09:10:15" => "[2027] 03 07 09 10 15"
  "2027-03 07:09:30"       => "[2027] 03 06 07 09 30"
}

test "a day that a colon joins to a time isn't its hour, even in a field with no seconds" {
  expect_refused(
    holding([:month, :day, :year, :hour, :minute], january_6),
    each("2027-03-07:09:00", "2027-03-07:9pm"),
  )
}

test "a time with colons can follow a day and a month closely" {
  field = holding([:day, :month, :hour, :minute], january_6)
  expect after_paste(field, each("7.3.21:03", "7/3/21:03", "7-3-9:03pm", "7. 3. 21:03:00"))
    == "[07] 03 21 03"
  expect_refused(field, each("7.3.21:09:00", "7/3/21:9pm"))
}

test "every field refuses a time that a colon joins to a date of three numbers" {
  clock = each(Clockface.twenty_four, :period_by_default)
  mark = each("-", "/", ".")
  written = [["2027", "11", "07"], ["2027", "Nov", "7"], ["11", "7", "2027"], ["7", "11", "12"]]
  for order in orders(date_slots + time_slots) {
    field = clock.field(order)
    for date in written.map(parts => parts.join(mark)) {
      for time in ["15:10", "09:00", "3pm", "3:10 pm"] { expect_refused(field, "{date}:{time}") }

      expect_refused(field, "15:10:{date}")
    }
  }
}
