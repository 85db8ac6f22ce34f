# Notes

## Open questions
- **Which months limit a day that's being typed?** Only a month or year that comes before the day in
  the field. After February, a 3 is the whole day, so focus moves on. In a field that starts with
  the day, a 3 waits for a second digit whatever month is showing, since that month is about to be
  typed over. Otherwise nobody could type 31/03 over a date in February.
- **What if a typed day turns out not to exist,** as in 31/02/2027? The spec only covers spinning.
  Typing is treated the same way: the field shows and reports the 28th, and remembers the 31st. A
  paste of such a date is refused instead, since nobody watches a paste go in.
- **What if a digit doesn't fit,** as the 3 in a month typed as 13? It starts the slot again, which
  gives March. It never spills into the next slot.

## Rules that must always hold
1. Focus moves on by itself when no further digit could be valid, and never sooner.
2. I'm never given a date that doesn't exist.
3. Changing the month or the year never loses the day that I chose: January 31, spun to February
   and back, is January 31.
4. The value is what the slots show, and there's none while a slot is blank.
5. A key changes only the slot that I'm in, apart from fitting the day to its month.
6. A paste goes in whole, or changes nothing.
7. Nothing that I type or paste crashes the program.
