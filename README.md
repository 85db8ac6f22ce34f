# segmented
A Stet package for entering a date, a time or a duration as a row of small slots, which are typed
into or spun. It draws nothing and reads no keyboard or clock. You send it keys and pastes, and it
reports each slot's text, the active slot and the complete value.

Add it with `stet add DIR you/segmented`, where DIR is this folder.

```stet
import you/segmented { Field }

fn show(field: Field) {
  Console.print(field.segments().map(segment => segment.text).join("/"))
}

fn main() {
  var field = Field.new([:month, :day, :year])
  _ = field.type_text("01312027")  // Focus moves on by itself.
  show(field)                      // 01/31/2027

  _ = field.focus(:month)
  _ = field.press(:up)
  show(field)                      // 02/28/2027
  _ = field.press(:down)
  show(field)                      // 01/31/2027

  field.paste("Feb 30, 2027") catch e { Console.print("Can't paste that: {e}") }
  if field.value()?.date() is some(date) { Console.print("{date}") }  // 2027-01-31
}
```

demo/main.stet is a form to try in a terminal. Build it with `stet build demo/main.stet -o tmp/demo`.

## Slots
List any of `:year`, `:month`, `:day`, `:hour`, `:minute`, `:second` and `:period` (AM or PM), in
any order. For a duration, list `:days`, `:hours`, `:minutes` or `:seconds` instead, without skipping
a unit between two others. `Field.new` also takes `Options`:

| Option | Default | What it does |
|-|-|-|
| `clock` | `:twenty_four_hour` | With `:twelve_hour`, a period follows the time unless you've placed one. |
| `start_year` | 2000 | What a blank year becomes when it's first spun. Pass the current year. |
| `leading_digits` | 2 | The width of a duration's largest unit, from 1 to 7. It can pass 23 or 59, as in 90:00. |

## Calls
| Call | What it does |
|-|-|
| `press(key)` | Takes a key, and returns false if it had no use for it, so that you can pass it on. |
| `type_text(text)` | Presses a key for each character, and returns false if any was refused. |
| `paste(text)` | Fills the slots that the text mentions, or fails and changes nothing. |
| `spin(steps)`, `focus(slot)` | For a wheel and a click. |
| `finish_typing()` | Call it when the field loses focus, to show a waiting `1` as `01`. |
| `set(value)`, `clear()` | Fill or blank the field. Make a value with `Value.of_date`, `of_time`, `of_date_time` or `Value { duration: 90m }`. `set` drops what there's no slot for. |
| `segments()` | Each slot's `text`, its `number` and whether it `is_active`. You draw the separators. |
| `active()` | The active slot. |
| `value()` | None while a slot is blank. Otherwise it has `date()`, `time()`, `duration`, and each part by itself. |

| Key | What it does |
|-|-|
| `:char` with a digit, in any script | Adds to the active slot. Focus advances once no other digit could follow. One that doesn't fit the waiting digits is refused, as the 1 of `4/31` is. |
| `:char` with a letter | Picks the active month or period by its English name. Focus advances once one name is left. It also ends a waiting number if it's meant for the very next slot, as in `1Jan` or `1pm`. |
| `:char` with a space or one of `/ - . : ,` | Ends a slot that was waiting for more, as in `1/3/2027`. |
| `:left`, `:right` | Move focus. They return false at the ends. |
| `:up`, `:down` | Spin the active slot, wrapping around without carrying. |
| `:backspace`, `:delete` | Remove the slot's last digit, or all of it. In a blank slot, backspace goes back one. |

A paste can be in the field's own order (`1/6/2027`, `01062027`, `Jan 6, 2027`), in ISO's
(`2027-01-06T09:30`), a time on either clock (`3:45 PM`, `15:45`), a duration (`1:30:00`, `1h 30m`),
a date and a time in either order (`3pm Jan 6`), or one number for the active slot. A date with only
one meaning (`6 Jan 2027`, `Jan 2027`, `2027/01/06`) goes in whatever the field's order. NOTES.md has
the finer points.

## What's proved
The numbers are those of the rules in NOTES.md. What's said of keys and characters is proved of
`press`.

1. When a digit is pressed, focus moves to the next slot, if there is one, exactly when no number
   that the slot can take starts with its digits and has more. Only a month or a year that comes
   before the day limits the day. No character moves focus by more than one slot, except that a
   letter that ends a number moves it by one or two. None moves it out of a blank slot, or over one.
   Apart from characters, only left, right, backspace in an empty slot, `focus` and `clear` move it,
   so a paste, a `set` or a spin never does.
2. A date that doesn't exist is never reported.
3. A day that its month doesn't have is shown as the month's last, and comes back when there's room.
   The chosen day is only replaced by a digit, a spin or an erasure in the day's own slot, a paste
   that's read as having a day, a `set` of a different value, or `clear`. Spinning the month or the
   year of a complete field away and back restores its value, by `spin` or by one arrow each way.
   An arrow moves a slot that has a number to the next one up or down, and wraps at the ends.
4. `segments()` has each slot in order, and a segment's text reads as its `number` if it has one,
   even while a digit is waiting. There's a value exactly when every segment has a number, and its
   parts, its `date()` and its `time()` are made of those numbers. Backspace takes the last digit off
   what's shown.
5. A key or a spin never changes the number that was chosen for another slot, except that a letter
   that ends a number changes the next slot instead. A key that's refused changes nothing.
   `type_text` changes only the slots that focus passes through.
6. Once a paste has been read into parts, either they all go in and the other slots keep what was
   chosen, or it fails and nothing changes. They go in exactly when each fits a slot and any day
   among them exists. A `set` reads back as it was given, less what there's no slot for, or fails
   and changes nothing. It takes any date or time that has the field's parts, unless the year is 0.
7. No call panics. But writing an impossible `Value` or `Options` yourself does, as in
   `Value { month: 2, day: 30 }`, so make a value from outside data with `time.Date.of` and
   `Value.of_date`.
8. A digit joins those that are waiting if some number that the slot can take starts that way, and
   the slot takes the number that they make. Otherwise it's refused, and changes nothing. With none
   waiting, only the period refuses a digit.
9. A letter that ends a number is accepted, and leaves the field exactly as any separator and then
   that letter would. Which letters start a slot's names is only tested.
10. If a date or a time can be read into parts in the field's own order, those are the parts that
    are used.

## What's only tested
- **Reading a paste,** which is how a text becomes parts, and whether it's refused as unreadable.
  That includes finding the order of a date that isn't in the field's.
  tests/orders.tests pastes the common forms into all 1,956 choices and orders of the date and time
  slots, on both clocks, and into every order of a duration's.
- **The slots themselves:** that they're in the order that you gave, and each one's range and width.
  The proofs take those as given, apart from the length of each month.
- **The rest of typing:** which number a letter gives a slot, whether a separator or a letter that
  ends no number moves focus, which other keys are refused, where a spin lands if it has several
  steps or starts from a blank, and that `type_text` is the same as its keys. tests/model.tests
  compares these with a slow model, with the other calls mixed in.
- Which durations `set` refuses, and the `Value.of_` functions.
