# Notes

## Open questions
- **Which months limit a day that's being typed?** Only a month or year that comes before the day in
  the field. After February, a 3 is the whole day, so focus moves on. In a field that starts with
  the day, a 3 waits for a second digit whatever month is showing, since that month is about to be
  typed over. Otherwise nobody could type 31/03 over a date in February.
- **What if a typed day turns out not to exist,** as in 31/02/2027? The spec only covers spinning.
  Typing is treated the same way: the field shows and reports the 28th, and remembers the 31st. A
  paste of such a date is refused instead, since nobody watches a paste go in.
- **What if a digit doesn't fit,** as the 3 in a month typed as 13? It starts the slot again, which
  gives March. It never spills into the next slot. So 4/31/2027, typed month first, is April 1. The
  alternative is to refuse the digit.
- **Should a letter end a number that's waiting?** It doesn't, since a further digit could be valid.
  So 6Jan2027 can be typed day first, but 1Jan2027 needs a separator after its 1, or its letters are
  refused and the day becomes 12. The alternative is to move on when the next slot takes the letter.
- **Which slots do pasted numbers name, in a field with both a date and a time?** Colons, AM or PM,
  a month's name and slashes settle it, so "Jan 6" never sets the hour. Numbers with none of those
  follow the field's order, so "1.6" and "1-6" are 01:06 in a field that starts with its time, and
  "1-6-21" sets the hour to 21 in a month, day and hour field. A duration's numbers always do, even
  with colons, so "1:30" is 1 minute and 30 hours if minutes come first. The alternative is to refuse
  them, but then what a field shows couldn't always be pasted back.
- **Should a paste in another order go in if it has only one meaning?** Only ISO's order does, so
  "Jan 6, 2027" is refused by a field that starts with its year, and "2027/01/06" by one that ends
  with it. The alternative is to take any four digits for the year.

## Rules that must always hold
1. Focus moves on by itself when no further digit could be valid, and never sooner.
2. I'm never given a date that doesn't exist.
3. Changing the month or the year never loses the day that I chose: January 31, spun to February
   and back, is January 31.
4. The value is what the slots show, and there's none while a slot is blank.
5. A key changes only the slot that I'm in, apart from fitting the day to its month.
6. A paste goes in whole, or changes nothing.
7. Nothing that I type or paste crashes the program.

## Other rules
- A typed number counts at once, so a day of 1 is in the value while it waits for a second digit.
- A year runs from 0001 to 9999 and needs all four digits, typed or pasted. No century is guessed.
- Digits that aren't a number yet, such as a month of 0 or a year of 27, leave their slot blank,
  whatever it held before. A separator after them is refused.
- When the last slot is finished, focus stays there, and the next digit starts it again.
- A letter that doesn't continue a name starts another, or is refused. Until one name is left, the
  first that matches is chosen. The rest of a chosen name is absorbed, so the m of "pm" isn't March.
- With no year, February has 29 days. With no month, the day goes to 31.
- Spinning, typing or erasing in the day chooses a new day, and the remembered one is forgotten.
- A blank slot other than the year spins up to its lowest number, and down to its highest.
- Spinning the hour from 11 to 12 doesn't change AM or PM.
- Setting the value that a field already has changes nothing, not even the remembered day.
- A paste never moves focus. Several unmarked numbers fill the slots from the first, wherever focus
  is.
- In a date or a time, pasted numbers that are joined by colons start with the hour. So do those
  just before AM or PM, as in "3pm" or "3.45 pm".
- A month's name or a slash marks a pasted date, whose numbers then fill only the date's slots, in
  the field's order. A text that puts a marked number in the wrong kind of slot is refused, and
  so is one that has numbers and AM or PM but no hour.
- A field with no year refuses a pasted date whose next number could be its year, as in "6-Jan-21"
  or "Jan 6 15 30". "Jan 6 15:30" and "Jan 6 15.30" go in.
- "3 : 15" is a time, and "1 / 6" a date. In a longer paste, a colon or a slash with spaces around it
  can also stand between the date and the time.
- A pasted range of times is refused if it has a colon or AM or PM, as in "9-10:30" or "3-4pm". So
  is any lone number that a dash or a slash joins to a time, as in "7 - 15:10".
- A pasted time zeroes the smaller slots that it leaves out, unless it's just an hour's number. One
  that could be AM or PM leaves the period as it was, unless it comes with an ISO date.
- A paste is refused if part of it would be lost: a zone, a sign, a fraction of a second, a word
  that isn't a month or a period, or a part that has no slot, apart from minutes or seconds of 0.
- A pasted duration needs its units, a number for every slot, or one number for the active slot.
  With a number for every slot, the first can have extra zeros in front.
