# Reviews

## 2027-01-06, of 3ccbb84
Six bugs, all in pasting. In each, the paste succeeds and the field reports a wrong value. None was
found in moves, limits, spinning, typing or the demo.

### What was tried
Through a caller that isn't committed:
- 200,000 moves and 4,000 corrections and limited spins, against a model built on Python's calendar.
  All agreed. Also both ends of the years, and the largest and smallest moves and spins.
- 145,750 pastes written from a known date and time, in the common layouts on both clocks. Also
  16,359 with a range, a zone or a fraction, and about 180 odd dates and durations.
- Texts of a million repeats, pasted and typed. Each took under a second.
- The demo through a `Session`, and README.md's three examples from another project.

### Bugs, worst first
Each field holds 2027-01-06 15:45:00, as far as it has the slots. It's on the twelve-hour clock in
1 to 3, and the twenty-four-hour one in 4 to 6.

1. **A range of times with full stops overwrites the date.** These should be refused, since NOTES.md
   says that a range "is refused if it has a colon or AM or PM". `9:30 - 10:30am` is.

   | Field | Paste | Gives |
   |-|-|-|
   | month, day, year, hour, minute | `9.30 - 10.30am` | September 30, 2027, 10:30 AM |
   | the same | `9am - 10.30` | October 30, 2027, 9:00 AM |
   | day, month, year, hour, minute | `2.10 - 3.30pm` | October 2, 2027, 3:30 PM |
   | month, day, hour, minute | `9.30-10.30am` | September 30, 10:30 AM |

2. **One number, pasted while AM or PM is active, overwrites the first slot.** That's where typing
   a time leaves focus. These should be refused, since README.md says that one number is "for the
   active slot", and this slot takes none. NOTES.md only starts from the first slot for several.

   | Field | Paste | Gives |
   |-|-|-|
   | day, month, year, hour, minute | `30` | `30 01 2027 03 45 [PM]` |
   | month, day, year, hour, minute | `11` | `11 06 2027 03 45 [PM]` |
   | hour, minute, as in the demo | `10` | `10 45 [PM]` |

3. **The date and the time swap numbers when AM or PM comes before the hour.** Each of these is in
   the field's own order, and the first two are just what it would show, with full stops drawn in.
   By rule 10 they should give November 7, at 3 PM or 3:10 PM. `2027.11.07 PM 03` does.

   | Field | Paste | Gives |
   |-|-|-|
   | year, month, day, period, hour | `2027. 11. 07. PM 03` | November 3, 2027, 7 PM |
   | month, day, period, hour, minute | `11.07 PM 03.10` | March 10, 11:07 PM |
   | month, day, period, hour | `Nov 7, PM 3` | November 3, 7 PM |

4. **A year of two digits becomes the hour, and the hour becomes the minute.** In a day, month, hour,
   minute field, `6.1.21 3pm`, `6-1-21 3pm` and `6 / 1 / 21 3pm` each give January 6 at 21:03, and
   `6/1/ 21` gives 21:45. They should be refused, as `6/1/21 3pm` and `6.1.21 15:00` are. NOTES.md
   says that a field with no year "refuses a pasted date whose next number could be its year".

5. **A marked date loses a number to the time before it.** In an hour, minute, second, year, month,
   day field, `15.10 07-Nov-2027` gives November 6 at 15:10:07. In an hour, minute, second, month, day
   field, `15.10 11 / 7` gives July 6 at 15:10:11. Each should give November 7 at 15:10:00, or be
   refused. NOTES.md says that a marked date's numbers "fill only the date's slots".

6. **A zone or the end of a range becomes the seconds.** In a month, day, year, hour, minute, second
   field, `Jan 6, 2027 15.30-05` gives 15:30:05, and `Jan 6, 2027 9.30-10` gives 09:30:10. In an hour,
   minute, second field, `9 : 30 - 11` gives 09:30:11. NOTES.md refuses a zone, a range with a colon,
   and "any lone number that a dash or a slash joins to a time".

### For the owner to decide
These look deliberate, but could hurt a user.
- **A pasted morning can become an evening.** Over 3:45 PM, `09:30` and `2027/01/06 09:30` give
  9:30 PM, though `2027-01-06 09:30` gives 9:30 AM.
- **Some ranges go in.** Over 3:45 PM, `9-5` gives 9:05 PM in an hour, minute field. In a month, day,
  hour, minute field, `Jan 6 - 7` gives January 6 at 7:45 PM.
- **The field's own order wins where it misreads.** In a year, month, day, hour, minute field,
  `Nov 2012 15.10` gives the 15th, with an hour of 10.
- **A value can be earlier than the earliest,** which loses the parts that have no slot. An hour-only
  field with an earliest of 9:30 reports 9:00. Hours and minutes of at least 30 seconds report 0.
- **A typed date that doesn't exist becomes another, with no warning.** Month first, `02292027` has
  every key accepted, and reports February 28.
- **A move can use a day that the caller has tried to replace.** Move January 31, 2027 by a month,
  `set` February 28, and move by a month again: March 31. With a paste of February 28 in place of the
  `set`, it's March 28. This bears on the open question in NOTES.md.
- **`spin(0)` ends typing, though a move of 0 doesn't.** So a wheel event of no steps blanks a year
  that had got as far as `202`. The tests expect typing to end, but no page says so.

## 2027-01-06, second review, of 932137f
Five more bugs, again all pastes that succeed with a wrong value. Their texts are less usual than
those of the six above, which are still open. None was found in typing, reading limits or the demo.

### What was tried
Through a caller that isn't committed:
- 1,200,000 digits, letters, separators, erasures, clicks and echoed values, in 20,000 random
  layouts, against a model in Python. Each field had an earliest and a latest, most with parts to
  drop. Every key's result, slot's text, focus and reason agreed.
- 38,989 ways to write a field's own text, each typed and pasted over another value. All were typed
  correctly. The only pastes that were misread are bug 3's and the year, day, month ones below.
- About 300 odd texts in several layouts each: partial dates, stray marks, lists, ranges of months,
  and durations with odd units.
- Limited spins on February 29 across 9,999 years, with the year last. They answered at once.
- The built demo in a pseudo-terminal: a paste in two pieces, bad UTF-8, tiny windows, Esc and Ctrl-C.

### Bugs, worst first
Each date or time field is on the twenty-four-hour clock, and holds 2027-01-06 15:45:00, as far as it
has the slots.

7. **A colon between a date and its time turns the day into the hour.** Each of these should give
   March 7 at the time that's written, or be refused. The first does with spaces around that colon.
   NOTES.md says that a marked date's numbers "fill only the date's slots".

   | Field | Paste | Gives |
   |-|-|-|
   | year, month, day, hour, minute, second | `2027-03-07:09:30`, `2027/03/07:09:30` | March 6, 07:09:30 |
   | month, day, year, hour, minute | `2027-03-07:09:00` | March 6, 07:09 |
   | the same | `2027-03-07:9pm`, `Mar 7:9pm` | March 6, 19:09 |

8. **A field with no date takes a date as its time.** In an hour, minute, second field, `7.3. 4pm`
   and `7.3 4pm` give 19:03:04. They should be refused, as `7.3. 16:00` and `7/3 4pm` are, since the
   date has no slot. A field that has a date reads both as a date and 4 PM.

9. **The end of a range of years or months becomes the day.** In a month, day, year field,
   `Dec 2026-27` and `Dec 2026/27` give December 27, 2026. `2027-03/04`, which is ISO's March to
   April, and `2027-03 - 04` give March 4. They should be refused. NOTES.md says that "a text whose
   day could be part of a range or a time isn't tried in another order".

10. **After a month and a year, an hour becomes the day.** In a month, day, year, hour, minute field,
    `Mar 2027 3 : 10 pm` gives March 3 at 22:00. It should give March 6 at 15:10, or be refused, as
    `Mar 2027 15 : 10` is. `Mar 2027 3 / 4pm` gives March 3 at 16:00, and `Mar 2027 9/10:30` March 9
    at 10:30. Those should be refused, as `Mar 2027 3/4pm` is. None is in the field's own order, so
    the rule in 9 applies.

11. **A duration with an empty part shifts its units.** In an hours, minutes field, `:05:30` and
    `--:05:30` give 5 hours 30 minutes, though they mean 5 minutes 30 seconds. They should be refused,
    as `00:05:30` and `:30` are, since the seconds have no slot.

### For the owner to decide
These follow the rules or look deliberate, but could hurt a user.
- **Typing past the last slot replaces it, with every key accepted.** So `type_text` returns true and
  there's a value. Year first, `2027-02-31` gives February 1, though `2027-04-31` has a key refused.
  In an hour, minute field, `9:30:15` gives 09:15, and `9:75` gives 09:05. In a month, day field,
  `1/6/2027` gives January 27.
- **A typed duration loses a sign or a point,** where a paste is refused. In hours and minutes, `-1:30`
  gives 1:30, `1.5` gives 1:05, and `100:30` gives 10:30, with every key accepted.
- **A year, day, month field that's drawn with dashes can't take its own text back.** Holding June 1,
  a paste of `2027-06-01` gives January 6. The tests expect ISO's order to win, but rule 10 has no
  such exception.
- **A date's zone can become its time.** In a date and time field, XML's `2027-03-07-05:00` gives
  March 7 at 05:00. With a plus it's refused.
- **A lone number beside a time goes to the date's first slot.** Month first, `9, 10:30` sets
  September, and `9:30, 11` November. In a month, day, hour, minute field, `9:30 1030` sets October 30.
- **Four digits that weren't meant as a year become one.** `Mar 7 0930` gives the year 930, even in a
  field with a time. Day first, ISO's `20110301` gives November 20 of the year 301.
- **Units are read as a program would write them.** `1y 6m` is 365 days and 6 minutes, and `1hr.30min`
  is 1 hour and 18 seconds, in fields that can hold those.
- **Limits narrow when their larger parts are dropped.** In a month, day field, 2027-01-06 to
  2028-01-06 allows only January 6, and March 15 is corrected to that.
