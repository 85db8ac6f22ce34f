# Notes

## Open questions
- **Should the field's own order win even where it misreads a date?** It does, by rule 10, since
  every paste that went in before has to go in the same way. So "2027.1.6" sets the time in a field
  that starts with its year, hour and minute, and the 6 of "Jan 2027 6" is the hour in a month, year
  and hour field. The alternative is to read the first as a date and refuse the second.
- **Is the 3 of "Jan 2027 3 - 4pm" a day, or the start of a range?** It could be either, so the text
  isn't tried in another order. The same goes for "Jan 9-10:30", "2027/01/06 - 07" and
  "Jan 2027 15.10". But a field whose own order reads such a text still takes it, as a year-first
  one does the first. The alternative is to refuse these in every field.

## Rules that must always hold
1. Focus moves on by itself when no further digit could be valid, and never sooner. No character
   moves it by more than one slot, except a letter that ends a number.
2. I'm never given a date that doesn't exist.
3. Changing the month or the year never loses the day that I chose: January 31, spun to February
   and back, is January 31.
4. The value is what the slots show, and there's none while a slot is blank.
5. A key changes only the slot that I'm in, apart from fitting the day to its month. The one
   exception is a letter that ends a number.
6. A paste goes in whole, or changes nothing.
7. Nothing that I type or paste crashes the program.
8. A digit never throws away digits that are waiting: it joins them, or is refused and changes
   nothing.
9. A letter that ends a number leaves the field exactly as a separator and then that letter would.
10. A paste that can be read in the field's own order is never read in another.

## Other rules
- A typed number counts at once, so a day of 1 is in the value while it waits for a second digit.
- A year runs from 0001 to 9999 and needs all four digits, typed or pasted. No century is guessed.
- Digits that aren't a number yet, such as a month of 0 or a year of 27, leave their slot blank,
  whatever it held before. A separator after them is refused.
- A digit is refused if no number that the slot can take starts with the waiting digits and it.
- Only a month or a year that comes before the day limits a day that's being typed, so 31/03 can be
  typed over a date in February.
- A typed day that its month turns out not to have shows as the month's last, and is remembered. A
  paste of such a date is refused.
- When the last slot is finished, focus stays there, and the next digit starts it again.
- A letter that doesn't continue a name starts another, or is refused. Until one name is left, the
  first that matches is chosen. The rest of a chosen name is absorbed, so the m of "pm" isn't March.
- A letter ends a number if the waiting digits already make one, the active slot has no use for the
  letter, and the very next slot is a month or a period with a name that starts with it.
- With no year, February has 29 days. With no month, the day goes to 31.
- Spinning, typing or erasing in the day chooses a new day, and the remembered one is forgotten.
- A blank slot other than the year spins up to its lowest number, and down to its highest.
- Spinning the hour from 11 to 12 doesn't change AM or PM.
- Setting the value that a field already has changes nothing, not even the remembered day.
- A paste never moves focus. Several unmarked numbers fill the slots in the field's order, from the
  first, wherever focus is. So "1.6" is 01:06 in a field that starts with its time. A duration's
  numbers always do, even with colons.
- In a date or a time, pasted numbers that are joined by colons start with the hour. So do those
  just before AM or PM, as in "3pm" or "3.45 pm".
- A month's name or a slash marks a pasted date, whose numbers then fill only the date's slots. A
  text that puts a marked number in the wrong kind of slot is refused, and so is one that has
  numbers and AM or PM but no hour.
- In a pasted date with a month's name, a number of four digits is the year, and one of one or two
  is the day, in any order. Either may be left out, and its slot then keeps what was chosen.
- Three pasted numbers that are joined by slashes, or by full stops, are the year, the month and the
  day if the first has four digits. A field whose order is year, day, month reads them its own way.
- No other order is guessed, so "1/6/2027" is refused year first, and "6-Jan-27" everywhere.
- A time can come with a date in any of those orders. One that has neither colons nor AM or PM, as
  in "Jan 6, 2027 15.30", has to be where the field has it, and the date has to be whole. It can't
  come with a date that starts as ISO's does, such as "2027-Jan-06".
- A field with no year refuses a pasted date whose next number could be its year, as in "6-Jan-21"
  or "Jan 6 15 30". "Jan 6 15:30" and "Jan 6 15.30" go in.
- "3 : 15" is a time, and "1 / 6" a date. In a longer paste, a colon or a slash with spaces around it
  can also stand between the date and the time.
- A pasted range of times is refused if it has a colon or AM or PM, as in "9-10:30" or "3-4pm". So
  is any lone number that a dash or a slash joins to a time, as in "7 - 15:10".
- A pasted time zeroes the smaller slots that it leaves out, unless it's just an hour's number. One
  that could be AM or PM leaves the period as it was, unless it comes with an ISO date.
- A paste is refused if part of it would be lost: a zone, a sign, a fraction of a second, a word
  that isn't a month or a period, or a part that has no slot, apart from minutes or seconds of 0.
- A pasted duration needs its units, a number for every slot, or one number for the active slot.
  With a number for every slot, the first can have extra zeros in front.
