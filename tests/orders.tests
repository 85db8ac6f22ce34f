// Pastes into every order of the slots, and checks that each part lands in the slot that it names.
// All the numbers differ, and most would fit any slot, so one that strays isn't refused by luck.

import segmented { Field, Slot }
import ./helpers { drawn, expect_refused }
import ./paste/every_order { Clockface, check, date_slots, dates, orders, time_slots, times }

// 15 and 10 with a colon between are an hour and a minute, except in a minute, second field.
fn check_colon(field: Field, order: [Slot], text: Str) {
  if order is not [:minute, :second] { return check(field, text, [:hour, :minute]) }
  var after = field
  after.paste(text)
  expect drawn(after) == "[15] 10"
}

test "ISO's order and a time with colons mean the same in every field" {
  clock = each(Clockface.all)
  for order in orders(date_slots + time_slots) {
    field = clock.field(order)
    check(field, "2027-11", [:year, :month])
    check(field, "2027-11-07", date_slots)
    check(field, "2027-11-07T15:10:09", date_slots + time_slots)
    check_colon(field, order, "15:10")
    check(field, "3:10:09 PM", time_slots)
    check(field, "3pm", [:hour])
    check(field, "November", [:month])
    if order.has(:hour) and order.has(:minute) { check(field, "3.10pm", [:hour, :minute]) }
  }
}

test "a date's numbers stay out of the time, and a time's out of the date" {
  clock = each(Clockface.all)
  for order in orders(date_slots + time_slots) {
    if not order.has(:month) or not order.has(:day) { continue }
    field = clock.field(order)
    date_order = order.filter(slot => date_slots.has(slot))
    for date in dates(date_order) + ["2027-11-07"] {
      in_date = if date.contains("-") { date_slots } else { date_order }
      check(field, date, in_date)
      for (time, in_time) in times {
        if not in_time.all(slot => order.has(slot)) { continue }
        check(field, "{date} {time}", in_date + in_time)
        check(field, "{time} {date}", in_date + in_time)
      }
    }
  }
}

test "a spaced colon marks a time, and a spaced slash a date" {
  clock = each(Clockface.all)
  for order in orders(date_slots + time_slots) {
    field = clock.field(order)
    check_colon(field, order, "15 : 10")
    check(field, "3 : 10 : 09 PM", time_slots)
    in_date = order.filter(slot => date_slots.has(slot))
    if in_date.size > 1 {
      date = dates(in_date)[0].replace("/", " / ")
      check(field, date, in_date)
    }
  }
}

test "a spaced date and a spaced time are refused if they're in the other order from the field's" {
  date = each([Slot.month, :day], [:day, :month])
  time = [Slot.hour, :minute]
  (order, text) = each((date[..] + time, "3 : 10 11 / 7"), (time[..] + date, "11 / 7 3 : 10"))
  var field = each(Clockface.all).field(order)
  expect field.paste(text) fails :unreadable
}

test "any spaced mark can stand between a date and its time" {
  mark = each(" : ", " / ", " - ", ", ")
  for order in orders(date_slots + time_slots) {
    if not (time_slots + [Slot.month, :day]).all(slot => order.has(slot)) { continue }
    field = Clockface.twenty_four.field(order)
    in_date = order.filter(slot => date_slots.has(slot))
    for date in dates(in_date) {
      for (time, in_time) in times {
        check(field, date + mark + time, in_date + in_time)
        check(field, time + mark + date, in_date + in_time)
      }
    }
  }
}

test "an ISO date is refused after a time that isn't marked" {
  time = each("3", "3.10", "3 10 9")
  for order in orders(date_slots + time_slots) {
    expect_refused(Clockface.twenty_four.field(order), "{time} 2027-11-07")
  }
}

test "a date with AM or PM and no hour is refused" {
  clock = each(Clockface.all)
  for order in orders(date_slots + time_slots) {
    field = clock.field(order)
    for text in ["7 Nov pm", "pm Nov 7", "Nov/7 pm", "Nov-7 pm", "11/7 pm", "pm 11/7"] {
      expect_refused(field, text)
    }
  }
}

test "every field refuses a time that a colon joins to a date of three numbers" {
  clock = each(Clockface.twenty_four, :period_by_default)
  mark = each("-", "/", ".")
  written = [["2027", "11", "07"], ["2027", "Nov", "7"], ["11", "7", "2027"], ["7", "11", "12"]]
  for order in orders(date_slots + time_slots) {
    field = clock.field(order)
    for date in written.map(parts => parts.join(mark)) {
      for time in ["15:10", "09:00", "3pm", "3:10 pm"] { expect_refused(field, "{date}:{time}") }

      expect_refused(field, "15:10:{date}")
    }
  }
}
