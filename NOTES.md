# Notes

## Rules that must always hold
1. Focus moves on by itself when no further digit could be valid, and never sooner. No character
   moves it by more than one slot, except a letter that ends a number.
2. I'm never given a date that doesn't exist.
3. Changing the month or the year never loses the day that I chose: January 31, spun or moved by
   a month to February and back, is January 31.
4. The value is what the slots show. I'm given it exactly when every slot is filled and what they
   show is allowed. Otherwise I can get the true reason.
5. A key changes only the slot that I'm in, apart from fitting the day to its month. The one
   exception is a letter that ends a number.
6. A paste goes in whole, or changes nothing.
7. Nothing that I type or paste crashes the program.
8. A digit never throws away digits that are waiting: it joins them, or is refused and changes
   nothing.
9. A letter that ends a number leaves the field exactly as a separator and then that letter would.
10. A paste that can be read in the field's own order is never read in another. ISO's order is the
    exception: "2027-06-01" is June 1 even in a year, day, month field.
11. Correcting a filled field always leaves an allowed value, and never alters one that was allowed.
12. Spinning the month or the year of an allowed value away and back restores it, whatever the
    limits are.
13. A move goes in whole, or is refused and changes nothing.
14. A move never changes the time, or the slot that I'm in.
15. Moving by some days, and then back by as many, shows the date that I started from.
16. A paste that's only two possible times with a dash between never changes the field. A possible
    time is an hour with AM or PM, or an hour up to 23, a full stop and two digits up to 59, with or
    without AM or PM.
17. One number that I paste by itself changes only the slot that I'm in, unless it fills every
    numeric slot. An hour may still set AM or PM, and the day is still fitted to its month.
18. What a filled field shows, with spaces, commas or full stops between its slots, never pastes
    back as another value. The exception is a time with a space before its AM or PM, whose hour
    could be a digit that's waiting in another slot. So "3.10 PM" is 3:10 PM, even in a minute, hour
    field whose minute of 3 is waiting. That field's finished text, "03.10 PM", is 10:03 PM.

## Other rules
These are the ones that neither SPEC.md nor README.md gives.

### Typing
- A typed number counts at once, so a day of 1 is in the value while it waits for a second digit.
  Digits that aren't a number yet, such as a month of 0 or a year of 27, leave their slot blank,
  whatever it held before, and a separator after them is refused.
- Until one name is left, letters choose the first that matches. A letter that doesn't continue a
  name starts another, or is refused. The rest of a chosen name is absorbed, so the m of "pm" isn't
  March.
- A letter ends a number if the waiting digits already make one, the active slot has no use for the
  letter, and the very next slot is a month or a period with a name that starts with it.
- A spin, a move, a correction, a paste or a `set` ends typing. Even a spin of no steps does, so it
  blanks a year that had got as far as 202. But a move of 0, a correction with nothing to correct,
  and setting the value on show, allowed or not, keep both a waiting digit and the remembered day.

### The day
- With no year, February has 29 days. With no month, the day goes to 31.
- Only a month or a year that comes before the day limits a day that's being typed, so 31/03 can be
  typed over a date in February. A typed day that its month turns out not to have shows as the
  month's last, and is remembered. A paste of such a date is refused.

### Spinning, moving and limits
- A spin's stops are the numbers that some allowed value has, together with what's shown in the
  filled slots that are both larger and to the left. AM or PM is between the day and the hour in
  size. If that leaves no stop, minutes spin by the step, and any other slot spins as without limits,
  as seconds do after minutes that are off the step.
- From a number that's not a stop, the first step goes to the next stop in that direction. A blank
  slot spins up to its lowest stop and down to its highest, and a blank year goes to the stop nearest
  the starting year. Stops go by number, so from 9 AM to 5 PM a blank hour spins up to 1 and down
  to 12.
- A move, even of 0, is refused for the first of these: the largest needed slot that the field
  lacks, the leftmost needed slot that's blank, and leaving the years 0001 to 9999.
- Limits are refused for the first of these: an earliest or a latest that `set` would refuse, a step
  that isn't a positive divisor of 60, a step above 1 with no slot for minutes, and no allowed value.
- Limits never wrap, so 10 PM to 2 AM allows nothing in a field with no date. The step says nothing
  of seconds, so 09:15:30 is on a step of 15.

### Where a paste's numbers go
- Several unmarked numbers fill the slots in the field's order, from the first, wherever focus is.
  That order wins even where it misreads a date. So "1.6" is 01:06 in a field that starts with its
  time, "2027.1.6" sets the time in one that starts with its year, hour and minute, and the 6 of
  "Jan 2027 6" is the hour in a month, year and hour field.
- One number is refused while AM or PM is active, unless it fills every numeric slot. One with a
  slash, as in "7/", is a date's, so while a time's slot is active it's refused unless it fills all
  of the date's.
- Colons mark a time, which starts with the hour. In a field that's just a minute and then a second,
  two such numbers are those two, and any other field with no hour refuses them. The numbers just
  before AM or PM are a time too, as in "3pm" or "3.45 pm", unless the text is just what the field
  could show, with AM or PM in capitals.
- In a field with AM or PM before its hour, a text in the field's order is read that way, as
  "Nov 7, PM 3" and "11.07 pm 3.10" are, unless it plainly starts with a time, as "3.10pm 11.07" and
  "3.10 PM 11/7" do. Such a field never takes the 7 of "Nov 7, PM 3" for its hour.
- A time zeroes the smaller slots that it leaves out, unless it's just an hour's number. One that
  could be AM or PM leaves the period as it was, unless it comes with an ISO date.
- A month's name or a slash marks a date, whose numbers fill only the date's slots. "3 : 15" is a
  time and "1 / 6" a date, but in a longer paste a colon or a slash with spaces around it can also
  stand between the date and the time.
- Only two kinds of date go in out of the field's order, apart from ISO's. Beside a month's name,
  four digits are the year and one or two are the day, in any order, and either may be left out.
  Three numbers that are joined by slashes, or by full stops, are the year, the month and the day if
  the first has four digits, though a year, day, month field reads them its own way. So "1/6/2027" is
  refused year first, and "6-Jan-27" everywhere.
- A time can come with a date in any of those orders. One that has neither colons nor AM or PM, as
  in "Jan 6, 2027 15.30", has to be where the field has it, and the date has to be whole. It can't
  come with a date that starts as ISO's does, such as "2027-Jan-06".
- A duration needs its units, one number for the active slot, or a number for every slot. Those fill
  the slots in the field's order, even with colons, and the first can have extra zeros in front.

### Which pastes are refused
The pastes that are said to escape a rule are those of README.md's table. Others like them do too.
- **One that would lose a part:** a zone, a sign, a fraction of a second, a word that isn't a month
  or a period, or a part that has no slot, apart from minutes or seconds of 0. But the zone of
  "Jan 6, 2027 15.30-05", the date of "7.3. 4pm" and the seconds of the duration ":05:30" escape.
- **One that puts a marked number in the wrong kind of slot,** or has numbers and AM or PM but no
  hour. But the days of "15.10 07-Nov-2027" and "Mar 7:9pm" escape into the time.
- **A time that a colon joins directly to a date of three parts,** as in "2027-03-07:09:30",
  "2027-Mar-07:9pm" or "7/3/21:09:30". "7.3.21:09" and "7. 3. 21:09:30" are a day and a month, and
  then a time.
- **A range of times,** if rule 16 covers it, if both times have colons, or if one is a lone number
  that a dash or a slash joins to the other, as in "9-10:30", "3-4pm" or "7 - 15:10". So
  "2.10 - 3.30pm" is refused, though it could start with a date, while "2.10. - 3.30pm",
  "25.12 - 3.30pm" and "02.10 - 15:30" are each a date and a time. But the ranges "9-5" and
  "9.30 - 10:30am" escape.
- **A date out of the field's order whose day could be part of a range or a time,** as in
  "Jan 2027 3 - 4pm", "Jan 9-10:30", "2027/01/06 - 07" and "Jan 2027 15.10". A field whose own order
  reads such a text takes it, as a year-first one does the first. But "Dec 2026-27" and
  "Mar 2027 3 : 10 pm" escape, even month first.
- **In a field with no year, a date whose next number could be its year,** as in "6-Jan-21",
  "Jan 6 15 30", "6.1.21" or "6 1 21 3pm". "Jan 6 15:30", "Jan 6 15.30", "7.3. 21" and "7.3.21.03"
  go in. So does "06.01.21 03", if that's just what the field could show.
