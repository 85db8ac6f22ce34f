// The digits that have been typed into a slot so far, and whether another could follow them.

import ./layout { Range, largest_number }

pub type Digit = Int where 0 <= it <= 9

// The count includes zeros in front, so 07 is the number 7 with a count of 2.
pub data Digits { number: Int, count: Int }
  where 0 <= count <= 7 and 0 <= number <= largest_number(count)

pub const no_digits = Digits { number: 0, count: 0 }

// Whether the slot has a number that starts with these digits and then this one.
fn Digits.accepts(self, digit: Digit, range: Range) -> Bool {
  longer = @number * 10 + digit
  if @count + 1 < range.width { return longer <= range.high }
  @count + 1 == range.width and range.has(longer)
}

// Whether any digit could follow. If 0 is too large then so is every other.
pub fn Digits.can_grow(self, range: Range) -> Bool {
  claim result == @could_go_on(range)

  // The number that shows it, when it's true.
  prove if @count < range.width and @number * 10 <= range.high {
    range.has(max(@number * 10, range.low))
      and drop_digits(max(@number * 10, range.low), 1) == @number
  }

  @count < range.width and @number * 10 <= range.high
}

// Adds a digit. Returns none if no number in the range starts that way.
pub fn Digits.then(self, digit: Digit, range: Range) -> Digits? {
  spec longer = @number * 10 + digit
  spec is_number = @count < range.width and range.has(longer)
  spec is_start = any whole in range.low..=range.high {
    any more in 1..range.width - @count { drop_digits(whole, more) == longer }
  }

  claim if is_number or is_start {
    result is some(joined) and joined.number == longer and joined.count == @count + 1
  } else {
    result is none
  }

  // The number that shows it, when zeros are all that there is so far.
  prove if longer == 0 { range.has(range.low) and drop_digits(range.low, 1) == longer }

  if not @accepts(digit, range) { return none }
  Digits { number: @number * 10 + digit, count: @count + 1 }
}

// Returns none unless all of these could be typed into a slot that has this range.
pub fn digits_within(digits: [Digit], range: Range) -> Digits? {
  var taken = no_digits
  for digit in digits { taken = try taken.then(digit, range) }

  taken
}

pub fn Digits.without_last(self) -> Digits {
  require @count > 0

  Digits { number: @number / 10, count: @count - 1 }
}

pub fn Digits.text(self) -> Text { @number.zero_pad(@count) }

// Whether some number in the range can be written, within its width, as these digits and then more.
pub spec fn Digits.could_go_on(self, range: Range) -> Bool {
  any whole in range.low..=range.high {
    any more in 1..=range.width - @count { drop_digits(whole, more) == @number }
  }
}

spec fn drop_digits(number: Int, count: Int) -> Int {
  claim if number >= 0 and count >= 1 { 0 <= 10 * result <= number }

  if count <= 0 { number } else { drop_digits(number / 10, count - 1) }
}
