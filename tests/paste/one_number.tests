// Pastes one number by itself, which is for the active slot (rule 17).

import segmented { Field, Slot }
import ../helpers {
  after_paste, drawn, expect_refused, holding, january_6, twelve_hour, typed, unreadable,
}
import ./every_order { Clockface, before, date_slots, orders, part, pasted, time_slots }

test "a lone number goes in the active slot, in place of what was being typed" {
  var field = typed([:month, :day, :year], "121")
  field.paste("25")
  expect drawn(field) == "12 [25] yyyy"
}

test "a lone number goes in the active slot of every field" {
  for order in orders(date_slots + time_slots) {
    var field = Clockface.twenty_four.field(order)
    for slot in order {
      expect field.focus(slot)
      var after = copy field
      number = part(pasted, slot) else panic("there is a part for each slot")
      after.paste("{number}")
      expect after.segments().map(segment => segment.number)
        == order.map(each => if each == slot { number } else { part(before, each) })
    }
  }
}

test "one number changes only the active slot, unless it fills every numeric one" {
  clock = each(Clockface.twenty_four, :period_by_default, :period_first)
  digits = each("7", "11", "15", "1107", "110710")
  for order in orders(date_slots + time_slots) {
    var field = clock.field(order)
    fills_all = digits.size == order.sum(slot => if slot == :year { 4 } else { 2 })
    if fills_all { continue }

    was = field.segments()
    for active in was.map(segment => segment.slot) {
      expect field.focus(active)
      for text in [digits[..], " {digits}. ", "{digits}-"] {
        var after = copy field
        after.paste(text) catch _ { continue }
        for index, now in after.segments() {
          may_change = now.slot == active or (now.slot == :period and active == :hour)
          if not may_change and now.text != was[index].text {
            panic("{text} in the {active} of {order} gave {drawn(after)}")
          }
        }
      }
    }
  }
}

fn focused(slots: [Slot], active: Slot) -> Field {
  var field = holding(slots, january_6, twelve_hour)
  expect field.focus(active)
  field
}

test "one number is refused while AM or PM is active" {
  expect_refused(focused([:day, :month, :year, :hour, :minute], :period), "30")
  expect_refused(focused([:hour, :minute], :period), "10")
}

test "a whole time, or an hour with its AM or PM, goes in while AM or PM is active" {
  expect after_paste(focused([:hour, :minute], :period), "1030") == "10 30 [PM]"
  expect after_paste(focused([:hour, :minute], :period), "10am") == "10 00 [AM]"
  expect after_paste(focused([:hour, :minute], :minute), "10") == "03 [10] PM"
}

test "one number with a slash is a date's, so it's refused while a time's slot is active" {
  var field = holding([:month, :day, :year, :hour, :minute], january_6)
  expect field.focus(:hour)
  expect after_paste(field, "11/") == unreadable
  expect after_paste(field, "11") == "01 06 2027 [11] 45"
  expect field.focus(:day)
  expect after_paste(field, "11/") == "01 [11] 2027 15 45"
}
