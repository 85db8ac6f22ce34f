# segmented
A Stet package for entering a date, a time or a duration as a row of small slots, which are typed
into or spun. It draws nothing and reads no keyboard or clock. You send it keys and pastes, and it
reports each slot's text, the active slot and the complete value.

Add it with `stet add DIR you/segmented`, where DIR is this folder.

```stet
import you/segmented { Field }

fn show(field: Field) {
  Console.print(field.segments().map(segment => segment.text).join("/"))
}

fn main() {
  var field = Field.new([:month, :day, :year])
  _ = field.type_text("01312027")  // Focus moves on by itself.
  show(field)                      // 01/31/2027

  _ = field.focus(:month)
  _ = field.press(:up)
  show(field)                      // 02/28/2027
  _ = field.press(:down)
  show(field)                      // 01/31/2027

  field.paste("Feb 30, 2027") catch e { Console.print("Can't paste that: {e}") }
  if field.value()?.date() is some(date) { Console.print("{date}") }  // 2027-01-31
}
```

demo/main.stet is a form to try in a terminal. Build it with `stet build demo/main.stet -o tmp/demo`.

## Slots
List any of `:year`, `:month`, `:day`, `:hour`, `:minute`, `:second` and `:period` (AM or PM), in
any order. For a duration, list `:days`, `:hours`, `:minutes` or `:seconds` instead, without skipping
a unit between two others. `Field.new` also takes `Options`:

| Option | Default | What it does |
|-|-|-|
| `clock` | `:twenty_four_hour` | With `:twelve_hour`, a period follows the time unless you've placed one. |
| `start_year` | 2000 | What a blank year becomes when it's first spun. Pass the current year. |
| `leading_digits` | 2 | The width of a duration's largest unit, from 1 to 7. It can pass 23 or 59, as in 90:00. |

## Calls
| Call | What it does |
|-|-|
| `press(key)` | Takes a key, and returns false if it had no use for it, so that you can pass it on. |
| `type_text(text)` | Presses a key for each character. |
| `paste(text)` | Fills the slots that the text mentions, or fails and changes nothing. |
| `spin(steps)`, `focus(slot)` | For a wheel and a click. |
| `finish_typing()` | Call it when the field loses focus, to show a waiting `1` as `01`. |
| `set(value)`, `clear()` | Fill or blank the field. Make a value with `Value.of_date`, `of_time`, `of_date_time` or `Value { duration: 90m }`. `set` drops what there's no slot for. |
| `segments()` | Each slot's `text`, its `number` and whether it `is_active`. You draw the separators. |
| `active()` | The active slot. |
| `value()` | None while a slot is blank. Otherwise it has `date()`, `time()`, `duration`, and each part by itself. |

| Key | What it does |
|-|-|
| `:char` with a digit, in any script | Adds to the active slot. Focus advances once no other digit could follow. |
| `:char` with a letter | Picks the active month or period by its English name. Focus advances once one name is left. |
| `:char` with a space or one of `/ - . : ,` | Ends a slot that was waiting for more, as in `1/3/2027`. |
| `:left`, `:right` | Move focus. They return false at the ends. |
| `:up`, `:down` | Spin the active slot, wrapping around without carrying. |
| `:backspace`, `:delete` | Remove the slot's last digit, or all of it. In a blank slot, backspace goes back one. |

A paste can be in the field's own order (`1/6/2027`, `01062027`, `Jan 6, 2027`), in ISO's
(`2027-01-06T09:30`), a time on either clock (`3:45 PM`, `15:45`), a duration (`1:30:00`, `1h 30m`),
or one number for the active slot. NOTES.md has the finer points.

## What's proved
- When a digit is pressed, focus moves to the next slot, if there is one, exactly when no number
  that the slot can take starts with its digits and has more. Only a month or a year that comes
  before the day limits the day.
- A date that doesn't exist is never reported.
- Pressing a key never changes the number that was chosen for another slot. A day that its month
  doesn't have gives way to the month's last, and spinning the month or the year of a complete field
  away and back restores its value.
- There's a value exactly when no slot is blank, and its parts match the slots' numbers.
- A paste or a `set` that fails changes nothing.
- No call panics. But writing an impossible `Value` yourself does, as in `Value { month: 2, day: 30 }`,
  so make one from outside data with `time.Date.of` and `Value.of_date`.

The rest is only tested: the slots' order, ranges and texts, which digits a slot keeps, where a spin
lands, letters, separators, erasing, `type_text`, a value's `date()` and `time()`, and what a paste or
a `set` puts in the slots. Every key apart from the letters is also compared with a slow model, in
tests/model.tests.
