// What each key does to a Field. Field.press has the claims.

part of segmented

fn Field.type_char(edit self, char: Char) -> Bool {
  if unicode.digit_value(char) is some(digit) { return @type_digit(digit) }
  if is_separator(char) { return @type_separator(char) }
  if @ends_number(char) { @advance() }
  @type_letter(char)
}

// Whether a letter is meant for the next slot, as the J of 1Jan is, and so stands for a separator
// too.
fn Field.ends_number(self, letter: Char) -> Bool {
  next = @contents.layout.slots.get(@position + 1) else return false
  @digits().count > 0
    and @contents.shown(@active()) is not none
    and not starts_name(@active(), letter)
    and starts_name(next, letter)
}

fn Field.type_digit(edit self, digit: Digit) -> Bool {
  slot = @active()
  if slot == :period { return false }

  range = @contents.typing_range(slot)
  digits = @digits().then(digit, range) else return false
  if digits.can_grow(range) {
    @set_digits(digits)
  } else {
    @choose(@contents.number_for(slot, digits))
    @advance()
  }

  true
}

// Letters choose a month or a period by its name, and advance once only one name is left.
fn Field.type_letter(edit self, letter: Char) -> Bool {
  // The rest of a name mustn't reach the next slot, where the m of "pm" could mean March.
  if @typing is :rest_of(name) and name.then(letter) is some(longer) {
    @typing = :rest_of(longer)
    return true
  }

  slot = @active()
  so_far = if @typing is :letters(letters) { letters } else { "" }
  spelling = Spelling { slot, letters: so_far }.then(letter)
    else Spelling { slot, letters: "" }.then(letter)
    else return false

  matches = spelling.matches()
  @choose(matches.first())
  if matches.size > 1 {
    @typing = :letters(spelling.letters)
  } else {
    @advance()
    @typing = :rest_of(spelling)
  }

  true
}

// A separator ends a number or a name that could have gone on. It skips no slot once focus has
// advanced by itself, so 1/6 and 01/06 come to the same thing.
fn Field.type_separator(edit self, separator: Char) -> Bool {
  if @typing is :letters(_) or @digits().count > 0 {
    if @contents.shown(@active()) is none { return false }
    @advance()
  } else if separator != '.' {  // A name goes on after a dot, as in "a.m."
    @finish_typing()
  }

  true
}

// Removes the last digit that the active slot shows, or leaves a blank slot for the one before it.
fn Field.backspace(edit self) -> Bool {
  slot = @active()
  if @digits().count > 0 {
    @set_digits(@digits().without_last())
    return true
  }

  number = @contents.shown(slot) else return @move_to(@position - 1)
  if slot == :period {
    @choose(none)
  } else {
    @set_digits(Digits { number, count: @contents.layout.range(slot).width }.without_last())
  }

  true
}

fn Field.digits(self) -> Digits {
  if @typing is :digits(digits) { digits } else { no_digits }
}

// Shows digits that are waiting for another.
fn Field.set_digits(edit self, digits: Digits) {
  proved require @active() != :period and digits.count < @contents.layout.range(@active()).width

  @choose(@contents.number_for(@active(), digits))
  @typing = :digits(digits)
}

// Gives the active slot a number, or blanks it, in place of whatever was being typed.
fn Field.choose(edit self, number: Int?) {
  proved require if number is some(n) { @contents.layout.range(@active()).has(n) }

  @finish_typing()
  @contents.choose(@active(), number)
}

// In the last slot, focus stays where it is and the next digit starts that slot again.
fn Field.advance(edit self) {
  @finish_typing()
  _ = @move_to(@position + 1)
}

fn Field.move_to(edit self, position: Int) -> Bool {
  if not 0 <= position < @contents.layout.slots.size { return false }
  @finish_typing()
  @position = position
  true
}
