# Notes

## Open questions
- **Is "3.10 PM" a time, even in a minute, hour field whose minute of 3 is waiting for a second
  digit?** Rule 18 would make it 10:03 PM there, but a paste that gives what it says has to go on
  doing so. So it stays 3:10 PM. That goes for any time with a space before its AM or PM, whose hour
  could be a digit that's waiting in another slot. That field's finished text, "03.10 PM", comes
  back as 10:03 PM.

## Rules that must always hold
1. Focus moves on by itself when no further digit could be valid, and never sooner. No character
   moves it by more than one slot, except a letter that ends a number.
2. I'm never given a date that doesn't exist.
3. Changing the month or the year never loses the day that I chose: January 31, spun or moved by
   a month to February and back, is January 31.
4. The value is what the slots show. I'm given it exactly when every slot is filled and what they
   show is allowed. Otherwise I can get the true reason.
5. A key changes only the slot that I'm in, apart from fitting the day to its month. The one
   exception is a letter that ends a number.
6. A paste goes in whole, or changes nothing.
7. Nothing that I type or paste crashes the program.
8. A digit never throws away digits that are waiting: it joins them, or is refused and changes
   nothing.
9. A letter that ends a number leaves the field exactly as a separator and then that letter would.
10. A paste that can be read in the field's own order is never read in another. ISO's order is the
    exception: "2027-06-01" is June 1 even in a year, day, month field.
11. Correcting a filled field always leaves an allowed value, and never alters one that was allowed.
12. Spinning the month or the year of an allowed value away and back restores it, whatever the
    limits are.
13. A move goes in whole, or is refused and changes nothing.
14. A move never changes the time, or the slot that I'm in.
15. Moving by some days, and then back by as many, shows the date that I started from.
16. A paste that's only two possible times with a dash between never changes the field.
17. One number that I paste by itself changes only the slot that I'm in, unless it fills every
    numeric slot. An hour may still set AM or PM, and the day is still fitted to its month.
18. What a filled field shows, with spaces, commas or full stops between its slots, never pastes
    back as another value.

## Other rules
- A typed number counts at once, so a day of 1 is in the value while it waits for a second digit.
- A year runs from 0001 to 9999 and needs all four digits, typed or pasted. No century is guessed.
- Digits that aren't a number yet, such as a month of 0 or a year of 27, leave their slot blank,
  whatever it held before. A separator after them is refused.
- A digit is refused if no number that the slot can take starts with the waiting digits and it.
- Only a month or a year that comes before the day limits a day that's being typed, so 31/03 can be
  typed over a date in February.
- A typed day that its month turns out not to have shows as the month's last, and is remembered. A
  paste of such a date is refused.
- When the last slot is finished, focus stays there, and the next digit starts it again.
- A letter that doesn't continue a name starts another, or is refused. Until one name is left, the
  first that matches is chosen. The rest of a chosen name is absorbed, so the m of "pm" isn't March.
- A letter ends a number if the waiting digits already make one, the active slot has no use for the
  letter, and the very next slot is a month or a period with a name that starts with it.
- With no year, February has 29 days. With no month, the day goes to 31.
- Spinning, typing or erasing in the day chooses a new day, and the remembered one is forgotten. So
  does a move by days, which counts from the day on show.
- A blank slot spins up to its lowest stop, and down to its highest. A blank year goes to the stop
  nearest the starting year. Without limits, every number that a slot can show is a stop.
- A twelve-hour slot's lowest stop is its lowest number, not its earliest hour. So from 9 AM to
  5 PM, a blank hour spins up to 1 and down to 12.
- A spin of no steps ends typing, so it blanks a year that had got as far as 202.
- Spinning the hour from 11 to 12 doesn't change AM or PM.
- Setting the value that a field already shows changes nothing, not even the remembered day, whether
  or not it's allowed.
- A paste never moves focus. Several unmarked numbers fill the slots in the field's order, from the
  first, wherever focus is. So "1.6" is 01:06 in a field that starts with its time. A duration's
  numbers always do, even with colons.
- One pasted number is refused while AM or PM is active, unless it fills every numeric slot.
  One with a slash, as in "7/", is a date's, so while a time's slot is active it's refused unless
  it fills all of the date's.
- In a date or a time, pasted numbers that are joined by colons start with the hour. So do those
  just before AM or PM, as in "3pm" or "3.45 pm", unless the text is just what the field could
  show, with AM or PM in capitals.
- In a field that's just a minute and then a second, two numbers that are joined by a colon are
  those two. Any other field with no hour refuses them.
- In a field with AM or PM before its hour, a text in the field's order is read that way, as
  "Nov 7, PM 3" and "11.07 pm 3.10" are. A time still comes first if it's plainly one, as in
  "3.10pm 11.07" or "3.10 PM 11/7". Such a field never takes the 7 of "Nov 7, PM 3" for its hour.
- A month's name or a slash marks a pasted date, whose numbers then fill only the date's slots. A
  text that puts a marked number in the wrong kind of slot is refused, and so is one that has
  numbers and AM or PM but no hour.
- In a pasted date with a month's name, a number of four digits is the year, and one of one or two
  is the day, in any order. Either may be left out, and its slot then keeps what was chosen.
- Three pasted numbers that are joined by slashes, or by full stops, are the year, the month and the
  day if the first has four digits. A field whose order is year, day, month reads them its own way.
- No other order is guessed, so "1/6/2027" is refused year first, and "6-Jan-27" everywhere.
- The field's own order wins even where it misreads a date. So "2027.1.6" sets the time in a field
  that starts with its year, hour and minute, and the 6 of "Jan 2027 6" is the hour in a month, year
  and hour field.
- A text whose day could be part of a range or a time isn't tried in another order, as in
  "Jan 2027 3 - 4pm", "Jan 9-10:30", "2027/01/06 - 07" and "Jan 2027 15.10". A field whose own order
  reads such a text still takes it, as a year-first one does the first.
- A time can come with a date in any of those orders. One that has neither colons nor AM or PM, as
  in "Jan 6, 2027 15.30", has to be where the field has it, and the date has to be whole. It can't
  come with a date that starts as ISO's does, such as "2027-Jan-06".
- A field with no year refuses a pasted date whose next number could be its year, as in "6-Jan-21",
  "Jan 6 15 30", "6.1.21" or "6 1 21 3pm". "Jan 6 15:30", "Jan 6 15.30", "7.3. 21" and
  "7.3.21.03" go in. So does "06.01.21 03", if that's just what the field could show.
- "3 : 15" is a time, and "1 / 6" a date. In a longer paste, a colon or a slash with spaces around it
  can also stand between the date and the time.
- A text is refused if a colon joins a time directly to a date of three parts, as in
  "2027-03-07:09:30", "2027-Mar-07:9pm" or "7/3/21:09:30". "7.3.21:09" and "7. 3. 21:09:30" are a
  day and a month, and then a time.
- In rule 16, a possible time is an hour with AM or PM, or an hour up to 23, a full stop and two
  digits up to 59, with or without AM or PM. So "2.10 - 3.30pm" is refused, though it could start
  with a date. "2.10. - 3.30pm", "25.12 - 3.30pm" and "02.10 - 15:30" are each a date and a time.
- A pasted range is also refused if both of its times have colons, or if one is a lone number that a
  dash or a slash joins to the other, as in "9-10:30", "3-4pm" or "7 - 15:10".
- A pasted time zeroes the smaller slots that it leaves out, unless it's just an hour's number. One
  that could be AM or PM leaves the period as it was, unless it comes with an ISO date.
- A paste is refused if part of it would be lost: a zone, a sign, a fraction of a second, a word
  that isn't a month or a period, or a part that has no slot, apart from minutes or seconds of 0.
- A pasted duration needs its units, a number for every slot, or one number for the active slot.
  With a number for every slot, the first can have extra zeros in front.
- A value is allowed if it's from the earliest to the latest, both included, and its minutes are a
  multiple of the step. The step says nothing of seconds, so 09:15:30 is on a step of 15.
- Limits are refused, and change nothing, for the first of these: an earliest or a latest that `set`
  would refuse, a step that isn't a positive divisor of 60, a step above 1 with no slot for minutes,
  and no allowed value. They never wrap, so 10 PM to 2 AM allows nothing in a field with no date.
- Changing the limits changes no slot, focus or waiting digit, and clearing keeps them. They make no
  difference to typing, pasting or setting.
- The reason for having no value is the first of these: the leftmost blank slot, too early, too
  late, off the step.
- A spin stops only at the numbers that some allowed value has, together with what's shown in the
  filled slots that are both larger and to the left. AM or PM is between the day and the hour in
  size. From a number that's not a stop, the first step goes to the next stop in that direction.
- If that leaves no stop, minutes spin by the step, and any other slot spins as without limits. That
  includes seconds that follow minutes which are off the step.
- Correcting shows the first allowed value after the one on show, or else the last allowed value.
  Focus stays, typing ends, and the remembered day is kept unless the date changes. With a blank
  slot or an allowed value it changes nothing, not even a waiting digit.
- A move by months keeps the remembered day, and shows the month's last if the month is too short.
  So January 31 moves to February 28, and then to March 31. A blank day stays blank.
- A move by days needs a year, a month and a day, and one by months needs a year and a month. A
  move, even of 0, is refused for the first of these: the largest of those slots that the field
  lacks, the leftmost that's blank, and leaving the years 0001 to 9999. Limits make no difference.
- A move ends typing. But a move of 0 changes nothing, not even a waiting digit or the remembered
  day.
