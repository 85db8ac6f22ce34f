# segmented
This Stet package is the logic of a date, time or duration field in which each part has a small slot
of its own, as in `mm/dd/yyyy`. A user types into the slots, spins them with the arrows or pastes a
text. Focus moves on as soon as a slot is complete, and you're never given a date that doesn't exist.

The package draws nothing, and reads no keyboard or clock, so it suits any kind of screen.

## Using a field
Add the package with `stet add DIR you/segmented`, where DIR is this folder. Make a `Field` with the
slots that you want, and pass it each key and paste. After each one, draw its `segments()`, and ask
for its `value()`.

```stet
import you/segmented { Field }

fn show(field: Field) {
  Console.print(field.segments().map(segment => segment.text).join("/"))
}

fn main() {
  var field = Field.new([:month, :day, :year])
  _ = field.type_text("01312027")  // Focus moves on by itself.
  show(field)

  _ = field.focus(:month)
  _ = field.press(:up)
  show(field)
  _ = field.press(:down)
  show(field)

  field.paste("Feb 30, 2027") catch e { Console.print("Can't paste that: {e}") }
  if field.value()?.date() is some(date) { Console.print("{date}") }
}
```

It prints:

```text
01/31/2027
02/28/2027
01/31/2027
Can't paste that: the day slot can't hold that number
2027-01-31
```

February has no 31st, so the field shows the 28th. But it remembers the day that was chosen, and
brings it back when there's room.

demo/main.stet is a form to try in a terminal. Build it with `stet build demo/main.stet -o
tmp/demo`. Its dates run for a year from today, by UTC. In the date, `]` and `[` move a day later and
earlier, and `}` and `{` a month.

## Slots
List any of `:year`, `:month`, `:day`, `:hour`, `:minute`, `:second` and `:period` (AM or PM), in
any order. For a duration, list `:days`, `:hours`, `:minutes` or `:seconds` instead, without skipping
a unit between two others. A year runs from 0001 to 9999, and needs all four digits, whether it's
typed or pasted. `Field.new` also takes `Options`:

| Option | Default | What it does |
|-|-|-|
| `clock` | `:twenty_four_hour` | With `:twelve_hour`, a period follows the time unless you've placed one. |
| `start_year` | 2000 | What a blank year becomes when it's first spun. Pass the current year. |
| `leading_digits` | 2 | The width of a duration's largest unit, from 1 to 7. It can pass 23 or 59, as in 90:00. |

## Calls
| Call | What it does |
|-|-|
| `press(key)` | Takes a key, and returns false if it had no use for it, so that you can pass it on. |
| `type_text(text)` | Presses a key for each character, and returns false if any was refused. |
| `paste(text)` | Fills the slots that the text mentions, or fails and changes nothing. Focus stays where it is. |
| `spin(steps)`, `focus(slot)` | These are for a wheel and a click. |
| `move_date(:days(n))`, `move_date(:months(n))` | Moves the date, carrying into the month and the year, or fails and changes nothing. Negative is earlier. |
| `finish_typing()` | Call it when the field loses focus, to show a waiting `1` as `01`. |
| `set_limits(limits)` | Replaces the field's limits, or fails and changes nothing. |
| `correct()` | Moves a filled field that isn't allowed to the next allowed value, or else to the last. Focus stays where it is. Call it when the field loses focus. |
| `set(value)`, `clear()` | Fill or blank the field. Make a value with `Value.of_date`, `of_time`, `of_date_time` or `Value { duration: 90m }`. `set` drops what there's no slot for, and `clear` keeps the limits. |
| `segments()` | Returns each slot's `text`, its `number` and whether it `is_active`. You draw the separators. |
| `active()` | Returns the active slot. |
| `value()` | Returns none while a slot is blank, or what's shown isn't allowed. Otherwise the value has `date()`, `time()`, `duration`, and each part by itself. |
| `why_no_value()` | Returns the first that applies of `:blank(slot)` for the leftmost blank slot, `:too_early`, `:too_late` and `:off_step`, or none if there's a value. |

| Key | What it does |
|-|-|
| `:char` with a digit, in any script | Adds to the active slot. Focus advances once no other digit could follow. A digit is refused if no number that the slot can take starts with the waiting digits and it, as with the 1 of `4/31`. |
| `:char` with a letter | Picks the active month or period by its English name. Focus advances once one name is left. It also ends a waiting number if it's meant for the very next slot, as in `1Jan` or `1pm`. |
| `:char` with a space or one of `/ - . : ,` | Ends a slot that was waiting for more, as in `1/3/2027`. |
| `:left`, `:right` | Move focus. They return false at the ends. |
| `:up`, `:down` | Spin the active slot through what the limits allow, wrapping around without carrying, so 11 AM goes up to 12 AM. |
| `:backspace`, `:delete` | Remove the slot's last digit, or all of it. In a blank slot, backspace goes back one. |

**Typing past the last slot starts that slot again,** and the keys are accepted. In an hour, minute
field, typing `9:30:15` gives 09:15, though pasting it is refused. So give a whole text to `paste`,
and not to `type_text`.

## Pasting
A paste can be in the field's own order (`1/6/2027`, `01062027`, `Jan 6, 2027`), in ISO's
(`2027-01-06T09:30`), a time on either clock (`3:45 PM`, `15:45`), a duration (`1:30:00`, `1h 30m`),
a date and a time in either order (`3pm Jan 6`), or one number for the active slot. A date with only
one meaning (`6 Jan 2027`, `Jan 2027`, `2027/01/06`) goes in whatever the field's order. NOTES.md has
the finer points.

**An unusual paste can still be misread,** with no warning, so show the field to the user before you
use its value. For example:

| Field | Paste | Is read as |
|-|-|-|
| hour, minute | `9-5` | 09:05 |
| month, day, year | `Dec 2026-27` | December 27, 2026 |
| month, day, year, hour, minute | `9.30 - 10:30am` | September 30, at 10:30 |
| the same | `Mar 7:9pm` | March, at 19:09 |
| the same | `Mar 2027 3 : 10 pm` | March 3, 2027, at 22:00 |
| hour, minute, second | `7.3. 4pm` | 19:03:04 |
| hour, minute, second, year, month, day | `15.10 07-Nov-2027` | November 2027, at 15:10:07 |
| month, day, year, hour, minute, second | `Jan 6, 2027 15.30-05` | January 6, 2027, at 15:30:05 |
| hours, minutes | `:05:30` | 5 hours and 30 minutes |

## Moving the date
`move_date` is for buttons such as "next week" and "previous month".

```stet
import you/segmented { Field }

fn main() {
  var field = Field.new([:month, :day, :year])
  _ = field.type_text("01312027")
  field.move_date(:months(1))  // 02/28/2027
  field.move_date(:months(1))  // 03/31/2027, since the 31st is remembered.
  field.move_date(:days(7)) catch e { Console.print("Can't move the date: {e}") }
  if field.value()?.date() is some(date) { Console.print("{date}") }  // 2027-04-07
}
```

A move by months keeps the remembered day, and leaves a blank day blank. A move by days counts from
the day on show, and forgets the remembered one. So does typing, spinning or erasing in the day.

A move by months needs a filled year and month, and one by days needs the day too. Otherwise it
fails with `:no_slot(slot)` or `:blank(slot)`. One that would leave the years 0001 to 9999 fails
with `:out_of_range`.

## Limits
Any field can have an earliest value, a latest value and a minute step, each optional. A value is
allowed if it's from the earliest to the latest, both included, and its minutes are a multiple of the
step. The earliest and the latest lose the parts that the field has no slot for. Limits can be
changed at any time without disturbing the slots or the typing, and `Limits {}` removes them.

```stet
import you/segmented { Field, Limits, Value }

fn main() {
  var field = Field.new([:hour, :minute])
  field.set_limits(Limits {
    earliest: Value { hour: 9, minute: 0 },
    latest: Value { hour: 17, minute: 0 },
    minute_step: 15,  // It has to divide 60.
  })

  _ = field.type_text("0907")
  if field.why_no_value() is some(reason) { Console.print("{reason}") }  // off the minute step
  field.correct()
  if field.value()?.time() is some(at) { Console.print("{at}") }  // 09:15:00
}
```

Typing, pasting, setting and moving fill the slots as they would without limits, but only an allowed
value is reported. A spin stops at the numbers that some allowed value has, given the larger slots
to its left. It changes only its own slot, so the result may not be allowed yet. A correction keeps
the remembered day unless it changes the date.

## What's proved
The compiler proves these for every field and every input.

**Nothing crashes.** No call panics. Writing an impossible `Value` or `Options` yourself does, as in
`Value { month: 2, day: 30 }`, so make a value from outside data with `time.Date.of` and
`Value.of_date`.

**The value is what the slots show.** You get a value exactly when every slot has a number and the
limits allow them, and it's made of those numbers. Otherwise you get the first reason that applies. A
date that doesn't exist is never reported.

**The chosen day isn't lost.** A day that its month doesn't have is shown as the month's last, and
comes back when there's room. Spinning the month or the year of an allowed value away and back,
by as many as two billion steps, restores that value, whatever the limits are.

**Focus moves on at the right time.** A digit moves it to the next slot exactly when no further digit
could be valid. Typing never moves it past a blank slot, or by more than one slot, except that a
letter that ends a number, as in `3Feb`, can move it by two. Such a letter does just what a separator
and then that letter would.

**A key does only its own job.** It changes what was chosen only in the active slot, or in the next
one if it's a letter that ends a number. A key that's refused changes nothing. A digit joins those
that are waiting if it fits, and is otherwise refused. Backspace takes off the last digit on show. An
up or down arrow goes to the next number that the limits leave for the slot, and wraps at the ends.

**A paste or a `set` goes in whole, or changes nothing.** Once a text has been read, its parts go in
exactly when each fits its slot and any day among them exists, and the other slots keep what was
chosen. A `set` shows the value that you gave, less what there's no slot for.

**A move goes exactly as far as you ask.** It's accepted exactly when the slots that it needs are
filled and it stays in the years 0001 to 9999. Otherwise it changes nothing, and gives a true reason.
It never changes the time or the active slot, and the move back shows the date that you started from.

**A correction gives the right value.** A filled field that isn't allowed goes to the first allowed
value after it, or to the last if none is later. Any other field is left as it was. Only `set_limits`
changes the limits, and it never accepts ones that allow no value.

## What's only tested
**How a pasted text is read** is only tested: which number goes to which slot, and which texts are
refused. The tests paste the common forms into all 1,956 choices and orders of the date and time
slots, on both clocks, and into every order of a duration's. Just two small steps are proved: that a
second order of the date is tried only if the first fails, and the step that gives one number to the
active slot.

**Some of typing and spinning** is only tested, against a slow model that's given random calls and
limits. That covers:
- which number a letter gives a slot, and which letters start a name
- whether a separator, or a letter that ends no number, moves focus
- which keys other than digits are refused
- where a spin of several steps lands, and how the larger slots to its left narrow a spin
- that `type_text` is the same as its keys, and that limits make no difference to typing

**The slots themselves** are only tested: that they're in the order that you gave, and each one's
range and width. The proofs take those as given, apart from the length of each month.

**Reading your earliest and latest** is only tested. What's proved of limits is proved of the ones
that the field then holds.

The tests alone also cover the `Value.of_` functions, which durations `set` refuses, which error you
get for refused limits or for a move that has several things wrong, and that a spin or a move of any
size is quick.
