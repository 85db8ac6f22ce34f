# segmented
A Stet package for entering a date, a time or a duration as a row of small slots, which are typed
into or spun. It draws nothing and reads no keyboard or clock. You send it keys and pastes, and it
reports each slot's text, the active slot and the complete value.

Add it with `stet add DIR you/segmented`, where DIR is this folder.

```stet
import you/segmented { Field }

fn show(field: Field) {
  Console.print(field.segments().map(segment => segment.text).join("/"))
}

fn main() {
  var field = Field.new([:month, :day, :year])
  _ = field.type_text("01312027")  // Focus moves on by itself.
  show(field)                      // 01/31/2027

  _ = field.focus(:month)
  _ = field.press(:up)
  show(field)                      // 02/28/2027
  _ = field.press(:down)
  show(field)                      // 01/31/2027

  field.paste("Feb 30, 2027") catch e { Console.print("Can't paste that: {e}") }
  if field.value()?.date() is some(date) { Console.print("{date}") }  // 2027-01-31
}
```

demo/main.stet is a form to try in a terminal. Build it with `stet build demo/main.stet -o
tmp/demo`. Its dates run for a year from today, by UTC. In the date, `]` and `[` move a day later and
earlier, and `}` and `{` a month.

## Slots
List any of `:year`, `:month`, `:day`, `:hour`, `:minute`, `:second` and `:period` (AM or PM), in
any order. For a duration, list `:days`, `:hours`, `:minutes` or `:seconds` instead, without skipping
a unit between two others. A year runs from 0001 to 9999, and needs all four digits, whether it's
typed or pasted. `Field.new` also takes `Options`:

| Option | Default | What it does |
|-|-|-|
| `clock` | `:twenty_four_hour` | With `:twelve_hour`, a period follows the time unless you've placed one. |
| `start_year` | 2000 | What a blank year becomes when it's first spun. Pass the current year. |
| `leading_digits` | 2 | The width of a duration's largest unit, from 1 to 7. It can pass 23 or 59, as in 90:00. |

## Calls
| Call | What it does |
|-|-|
| `press(key)` | Takes a key, and returns false if it had no use for it, so that you can pass it on. |
| `type_text(text)` | Presses a key for each character, and returns false if any was refused. |
| `paste(text)` | Fills the slots that the text mentions, or fails and changes nothing. Focus stays where it is. |
| `spin(steps)`, `focus(slot)` | These are for a wheel and a click. |
| `move_date(:days(n))`, `move_date(:months(n))` | Moves the date, carrying into the month and the year, or fails and changes nothing. Negative is earlier. |
| `finish_typing()` | Call it when the field loses focus, to show a waiting `1` as `01`. |
| `set_limits(limits)` | Replaces the field's limits, or fails and changes nothing. |
| `correct()` | Moves a filled field that isn't allowed to the next allowed value, or else to the last. Focus stays where it is. Call it when the field loses focus. |
| `set(value)`, `clear()` | Fill or blank the field. Make a value with `Value.of_date`, `of_time`, `of_date_time` or `Value { duration: 90m }`. `set` drops what there's no slot for, and `clear` keeps the limits. |
| `segments()` | Returns each slot's `text`, its `number` and whether it `is_active`. You draw the separators. |
| `active()` | Returns the active slot. |
| `value()` | Returns none while a slot is blank, or what's shown isn't allowed. Otherwise the value has `date()`, `time()`, `duration`, and each part by itself. |
| `why_no_value()` | Returns the first that applies of `:blank(slot)` for the leftmost blank slot, `:too_early`, `:too_late` and `:off_step`, or none if there's a value. |

| Key | What it does |
|-|-|
| `:char` with a digit, in any script | Adds to the active slot. Focus advances once no other digit could follow. A digit is refused if no number that the slot can take starts with the waiting digits and it, as with the 1 of `4/31`. |
| `:char` with a letter | Picks the active month or period by its English name. Focus advances once one name is left. It also ends a waiting number if it's meant for the very next slot, as in `1Jan` or `1pm`. |
| `:char` with a space or one of `/ - . : ,` | Ends a slot that was waiting for more, as in `1/3/2027`. |
| `:left`, `:right` | Move focus. They return false at the ends. |
| `:up`, `:down` | Spin the active slot through what the limits allow, wrapping around without carrying, so 11 AM goes up to 12 AM. |
| `:backspace`, `:delete` | Remove the slot's last digit, or all of it. In a blank slot, backspace goes back one. |

A paste can be in the field's own order (`1/6/2027`, `01062027`, `Jan 6, 2027`), in ISO's
(`2027-01-06T09:30`), a time on either clock (`3:45 PM`, `15:45`), a duration (`1:30:00`, `1h 30m`),
a date and a time in either order (`3pm Jan 6`), or one number for the active slot. A date with only
one meaning (`6 Jan 2027`, `Jan 2027`, `2027/01/06`) goes in whatever the field's order. NOTES.md has
the finer points.

**An unusual paste can still be misread,** with no warning, so show the field to the user before you
use its value. For example:

| Field | Paste | Is read as |
|-|-|-|
| hour, minute | `9-5` | 09:05 |
| month, day, year | `Dec 2026-27` | December 27, 2026 |
| month, day, year, hour, minute | `9.30 - 10:30am` | September 30, at 10:30 |
| the same | `Mar 7:9pm` | March, at 19:09 |
| hour, minute, second | `7.3. 4pm` | 19:03:04 |

**Typing past the last slot starts that slot again,** and the keys are accepted. In an hour, minute
field, typing `9:30:15` gives 09:15, though pasting it is refused. So give a whole text to `paste`,
and not to `type_text`.

## Moving the date
`move_date` is for buttons such as "next week" and "previous month".

```stet
import you/segmented { Field }

fn main() {
  var field = Field.new([:month, :day, :year])
  _ = field.type_text("01312027")
  field.move_date(:months(1))  // 02/28/2027
  field.move_date(:months(1))  // 03/31/2027, since the 31st is remembered.
  field.move_date(:days(7)) catch e { Console.print("Can't move the date: {e}") }
  if field.value()?.date() is some(date) { Console.print("{date}") }  // 2027-04-07
}
```

A move by months keeps the remembered day, and leaves a blank day blank. A move by days counts from
the day on show, and forgets the remembered one. So does typing, spinning or erasing in the day.

A move by months needs a filled year and month, and one by days needs the day too. Otherwise it
fails with `:no_slot(slot)` or `:blank(slot)`. One that would leave the years 0001 to 9999 fails
with `:out_of_range`.

## Limits
Any field can have an earliest value, a latest value and a minute step, each optional. A value is
allowed if it's from the earliest to the latest, both included, and its minutes are a multiple of the
step. The earliest and the latest lose the parts that the field has no slot for. Limits can be
changed at any time without disturbing the slots or the typing, and `Limits {}` removes them.

```stet
import you/segmented { Field, Limits, Value }

fn main() {
  var field = Field.new([:hour, :minute])
  field.set_limits(Limits {
    earliest: Value { hour: 9, minute: 0 },
    latest: Value { hour: 17, minute: 0 },
    minute_step: 15,  // It has to divide 60.
  })

  _ = field.type_text("0907")
  if field.why_no_value() is some(reason) { Console.print("{reason}") }  // off the minute step
  field.correct()
  if field.value()?.time() is some(at) { Console.print("{at}") }  // 09:15:00
}
```

Typing, pasting, setting and moving fill the slots as they would without limits, but only an allowed
value is reported. A spin stops at the numbers that some allowed value has, given the larger slots
to its left. It changes only its own slot, so the result may not be allowed yet. A correction keeps
the remembered day unless it changes the date.

## What's proved
The numbers are those of the rules in NOTES.md. What's said of keys and characters is proved of
`press`. What's said of limits is proved of those that the field holds. That it holds the earliest
and the latest that you gave is only tested.

1. When a digit is pressed, focus moves to the next slot, if there is one, exactly when no further
   digit could be valid. Only a month or a year that comes before the day limits the day. No
   character moves focus by more than one slot, except that a letter that ends a number, as in
   `3Feb`, moves it by one or two. No character moves it past a slot that's still blank. Apart from
   characters, only left, right, backspace in an empty slot, `focus` and `clear` move it.
2. A date that doesn't exist is never reported.
3. A day that its month doesn't have is shown as the month's last, and comes back when there's room.
   The chosen day is only replaced by a digit, a spin or an erasure in the day's own slot, a paste
   that's read as having a day, a `set` of a different value, a correction that changes the date, a
   move by days other than 0, or `clear`. Without limits, an arrow moves a slot that has a number to
   the next one up or down, and wraps at the ends.
4. `segments()` has each slot in order, and a segment's text reads as its `number` if it has one,
   even while a digit is waiting. There's a value exactly when every segment has a number and the
   limits allow them, and its parts, its `date()` and its `time()` are made of those numbers.
   Otherwise `why_no_value` gives the first reason that applies. Backspace takes the last digit off
   what's shown.
5. A key or a spin never changes the number that was chosen for another slot, except that a letter
   that ends a number changes the next slot instead. A key that's refused changes nothing.
   `type_text` changes only the slots that focus passes through.
6. Once a paste has been read into parts, either they all go in and the other slots keep what was
   chosen, or it fails and nothing changes. They go in exactly when each fits a slot and any day
   among them exists. A `set` is shown as it was given, less what there's no slot for, or fails
   and changes nothing. It takes any date or time that has the field's parts, unless the year is 0.
7. No call panics. But writing an impossible `Value` or `Options` yourself does, as in
   `Value { month: 2, day: 30 }`, so make a value from outside data with `time.Date.of` and
   `Value.of_date`.
8. A digit joins those that are waiting if some number that the slot can take starts that way, and
   the slot takes the number that they make. Otherwise it's refused, and changes nothing. With none
   waiting, only the period refuses a digit.
9. A letter that ends a number is accepted, and leaves the field exactly as any separator and then
   that letter would. Which letters start a slot's names is only tested.
10. A paste that can be read in the field's own order is never read in another, apart from ISO's.
    All that's proved is that a second order is tried only if the first fails. That the first is the
    field's own is only tested, like the rest of reading a paste.
11. Correcting a filled field that isn't allowed gives the first allowed value after it, or the last
    allowed value if none is later, and ends typing. The remembered day is kept unless the date
    changes. Any other field is left exactly as it was.
12. Spinning the month or the year of an allowed value away and back restores it, whatever the
    limits, by `spin` or by one arrow each way.
13. A move goes in exactly when the slots that it needs are filled and it stays in the years 0001 to
    9999, whatever the limits. The date on show then goes exactly that many days, or its month that
    many months, and typing ends. A move of 0 changes nothing. Nor does one that's refused, and it
    gives a true reason.
14. A move never changes the time or the active slot, and never fills or blanks a slot.
15. After a move by days or by months, the move back is accepted, and every slot shows the number
    that it started with. A move by days does forget a remembered day, as in 3.

These are proved of limits too:
- They compare values from the largest part down.
- Once the earliest and the latest have been read, limits are refused exactly when the step is bad
  or has no slot, or no value is allowed. A refusal changes nothing.
- Only `set_limits` changes them, and it changes no slot, focus or waiting digit.
- An up or down arrow lands on a stop, which is a number that the limits leave for its slot, and
  skips none on the way. From a blank slot that's the lowest or the highest, or for a year the one
  nearest the starting year. That the larger slots to the left narrow the stops is only tested.

## What's only tested
- **Reading a paste,** which is how a text becomes parts, and whether it's refused as unreadable.
  That includes finding the order of a date that isn't in the field's.
  tests/orders.tests pastes the common forms into all 1,956 choices and orders of the date and time
  slots, on both clocks, and into every order of a duration's. It tries rules 16 to 18 in the date
  and time orders too: a range of times, one number by itself, and a field's own text. Of those, all
  that's proved is the step that gives one number to the active slot. REVIEWS.md has texts that were
  misread, and some still are.
- **The slots themselves:** that they're in the order that you gave, and each one's range and width.
  The proofs take those as given, apart from the length of each month.
- **The rest of typing:** which number a letter gives a slot, whether a separator or a letter that
  ends no number moves focus, which other keys are refused, where a spin lands if it has several
  steps, and that `type_text` is the same as its keys. tests/model.tests compares these with a slow
  model, with the other calls and random limits mixed in.
- **Reading an earliest or a latest:** that it loses the parts that there's no slot for, as in `set`,
  and is refused where `set` would refuse it.
- That limits make no difference to typing, beyond what's proved above for every field, and which
  error a refusal of limits gives.
- Which reason a refused move gives, if several are true.
- That a spin or a move of any size is quick. The search for an allowed value is only proved to end.
- Which durations `set` refuses, and the `Value.of_` functions.
