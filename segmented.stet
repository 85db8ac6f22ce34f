// Edits a date, a time or a duration as a row of small slots, which are typed into or spun.
//
// A Field draws nothing and reads no keyboard. Send it keys, draw its `segments`, and read its
// `value`.

pub module

must not panic

import unicode
import ./core/contents { Contents }
import ./core/digits { Digit, Digits, no_digits }
import ./core/grid { spans_contents }
import ./core/layout { Layout, am }
import ./core/limits { Allowed }
import ./core/moving { has_moved, has_start, moved, stays_in_range }
import ./core/names { Spelling, period_name, starts_name }
import ./core/paste/fill { has_room, has_taken, pasted }
import ./core/paste/reader { read_parts }
import ./core/point { is_before, point_of, show_point }
import ./core/separators { is_separator }
import ./core/spinning { is_stop, stops_at_allowed, stops_for, stops_stay }
import ./core/stops { away_and_back }
import ./core/value { day_exists }

pub type Slot = layout.Slot
pub type HourCycle = layout.HourCycle
pub type Year = layout.Year
pub type Width = layout.Width
pub type Options = layout.Options
pub type LayoutError = layout.LayoutError
pub type InputError = contents.InputError
pub type Value = value.Value
pub type Limits = limits.Limits
pub type LimitsError = limits.LimitsError
pub type Reason = limits.Reason
pub type Move = moving.Move
pub type MoveError = moving.MoveError

pub type Key = char(Char) | left | right | up | down | backspace | delete

// One slot, as it should be drawn.
pub data Segment {
  slot: Slot,
  text: Text,
  // The number that the text stands for, or none if the slot is blank. AM is 0 and PM is 1.
  number: Int?,
  is_active: Bool,
}

// Digits and letters are the active slot's so far. `rest_of` holds a name that has just been
// chosen, which someone may still be spelling out.
type Typing = nothing | digits(Digits) | letters(Text) | rest_of(Spelling)

// What's typed counts as the active slot's number at once, so the value never waits for focus to
// leave. The keys are only kept to be shown, and to be added to.
pub type Field {
  contents: Contents,
  position: Size,
  typing: Typing = :nothing,
  // This is none while there are no limits.
  allowed: Allowed? = none,
}
  claim @position < @contents.layout.slots.size
  claim if @allowed is some(allowed) { allowed.grid.is_for(@contents.layout) }
  // Digits that are on show leave room for another, and are the ones that gave the slot its number.
  claim if @typing is :digits(digits) {
    stands_for(digits, @contents, @contents.layout.slots[@position])
  }

  // These cover any call that's added later. The calls that are left out say for themselves where
  // focus goes and which slots change.
  claim every pub method { identical(@contents.layout, (old @contents).layout) }
  claim every pub method except [set_limits] { identical(@allowed, old @allowed) }
  claim every pub method except [press, type_text, focus, clear] { @position == old @position }
  claim every pub method except [press, type_text, set, paste, correct, move_date, clear] {
    every other: Slot { other == (old self).active() or @keeps(other, old self) }
  }

// Makes a blank field, whose first slot is active.
pub fn Field.new(slots: [Slot], options: Options = Options {}) -> Field fails LayoutError {
  Field { contents: Contents.blank(Layout.new(slots, options)), position: 0 }
}

pub fn Field.active(self) -> Slot { @contents.layout.slots[@position] }

// Returns none while any slot is blank, or what the slots show isn't allowed.
pub fn Field.value(self) -> Value? {
  claim (result is not none) == (@is_filled() and @is_allowed())
  claim if result is some(value) { @shows(value) and @contents.value() == value }

  // An impossible date is never reported. Value's own `where` sees to this, and the claim checks
  // that against the calendar.
  claim if result is some(value) and value.day is some(day) {
    day_exists(value.year, value.month, day)
  }

  if @objection() is none { @contents.value() } else { none }
}

// Returns the first reason that applies, or none if the field has a value.
pub fn Field.why_no_value(self) -> Reason? {
  claim match result {
    none => @is_filled() and @is_allowed()
    some(:blank(slot)) => @is_leftmost_blank(slot)
    some(:too_early) => @is_filled() and @is_too_early()
    some(:too_late) => @is_filled() and not @is_too_early() and @is_too_late()
    some(:off_step) =>
      @is_filled() and not @is_too_early() and not @is_too_late() and @is_off_step()
  }

  blank = @contents.layout.slots.first_where(slot => @contents.shown(slot) is none)
  if blank is some(slot) { :blank(slot) } else { @objection() }
}

// This only means something once every slot is filled.
fn Field.objection(self) -> Reason? { (try @allowed).objection(point_of(@contents)) }

// Replaces all of the limits, so `Limits {}` removes them.
pub fn Field.set_limits(edit self, limits: Limits) fails LimitsError {
  claim if fails { identical(self, old self) }
  claim identical(@contents, old @contents) and identical(@typing, old @typing)

  // Allowed.new says which limits are refused, and how the others are read.
  claim if limits == Limits {} {
    succeeds and @allowed is none
  } else if Allowed.new(@contents.layout, limits) returns allowed {
    succeeds and identical(@allowed, some(allowed))
  } else {
    fails
  }

  @allowed = if limits == Limits {} { none } else { Allowed.new(@contents.layout, limits) }
}

// Moves a filled field that isn't allowed to the first allowed value after it, or to the last
// allowed value if none is later. Otherwise it changes nothing, not even a waiting digit.
pub fn Field.correct(edit self) {
  claim if (old self).is_filled() { @value() is not none }
  claim if (old self).is_filled() and not (old self).is_allowed() {
    @typing is :nothing
      and @allowed is some(allowed)
      and allowed.is_correction(point_of(@contents), point_of(old @contents))
      and @contents.follows_date(old @contents)
  } else {
    identical(self, old self)
  }

  if @why_no_value() is none | some(:blank(_)) { return }
  allowed = @allowed else return
  proof spans_contents(allowed.grid, @contents)
  point = allowed.corrected(point_of(@contents))
  @finish_typing()
  show_point(edit @contents, point)
}

// Shows a value, leaving out the parts that the field has no slot for. Giving a field the value
// that it already shows changes nothing, so a caller can echo each value back while someone is
// typing.
pub fn Field.set(edit self, value: Value) fails InputError {
  claim if fails or @contents.value() == (old @contents).value() { identical(self, old self) }
  claim if succeeds and @contents.value() != (old @contents).value() { @typing is :nothing }
  claim if succeeds { @contents.value() is some(held) and @is_part_of(held, value) }

  // A date or a time is only refused if it lacks a part, or if its year is 0.
  claim if not @contents.layout.is_duration() {
    succeeds == every slot in @contents.layout.slots { can_fill(value, slot) }
  }

  filled = Contents.holding(@contents.layout, value)
  if filled.value() == @contents.value() { return }
  @finish_typing()
  @contents = filled
}

// Fills the slots that a text mentions, and leaves focus where it is.
pub fn Field.paste(edit self, text: Str) fails InputError {
  claim if fails { identical(self, old self) }
  claim if succeeds { @typing is :nothing }

  // Whatever parts are read from the text, they all go in if there's room for them all.
  claim if read_parts(@contents.layout, @active(), text) returns parts {
    if has_room(old @contents, parts) {
      succeeds and has_taken(@contents, old @contents, parts)
    } else {
      fails
    }
  } else {
    fails
  }

  filled = pasted(@contents, read_parts(@contents.layout, @active(), text))
  @finish_typing()
  @contents = filled
}

// Moves the date on show, carrying into the month and the year. As with `set`, the limits may not
// allow the result. A move of 0 changes nothing, not even a waiting digit.
pub fn Field.move_date(edit self, move: Move) fails MoveError {
  claim succeeds == (has_start(old @contents, move) and stays_in_range(old @contents, move))
  claim if fails or move is :days(0) | :months(0) {
    identical(self, old self)
  } else {
    has_moved(@contents, old @contents, move) and @typing is :nothing
  }

  // A refusal gives a true reason.
  claim if fails :no_slot(slot) { move.needs(slot) and not @contents.layout.has(slot) }
  claim if fails :blank(slot) {
    move.needs(slot) and @contents.layout.has(slot) and @contents.shown(slot) is none
  }

  claim if fails :out_of_range { has_start(@contents, move) }

  // A move never changes the time, fills or blanks a slot, or loses the day by changing the month.
  claim every slot: Slot {
    slot.is_date() or @contents.shown(slot) == (old @contents).shown(slot)
  }

  claim every slot: Slot {
    (@contents.shown(slot) is none) == ((old @contents).shown(slot) is none)
  }

  claim if move is :months(_) { @keeps(:day, old self) }

  after = moved(@contents, move)
  if move.is_zero() { return }
  @finish_typing()
  @contents = after
}

// Blanks every slot, and makes the first one active. The limits stay.
pub fn Field.clear(edit self) {
  claim @position == 0 and @typing is :nothing
  claim every slot: Slot { @contents.chosen(slot) is none }

  self = Field { contents: Contents.blank(@contents.layout), position: 0, allowed: @allowed }
}

fn Field.digits(self) -> Digits {
  if @typing is :digits(digits) { digits } else { no_digits }
}

pub fn Field.segments(self) -> List<Segment> {
  claim result.size == @contents.layout.slots.size
  claim every index, segment in result {
    segment.slot == @contents.layout.slots[index]
      and segment.number == @contents.shown(segment.slot)
      and segment.is_active == (segment.slot == @active())
      and @is_text_for(segment.slot, segment.text)
  }

  @contents.layout.slots.map(slot => Segment {
    slot,
    text: @text_of(slot),
    number: @contents.shown(slot),
    is_active: slot == @active(),
  })
}

fn Field.text_of(self, slot: Slot) -> Text {
  claim @is_text_for(slot, result)

  if slot == @active() and @digits().count > 0 { return @digits().text() }
  width = @contents.layout.range(slot).width
  number = @contents.shown(slot) else return slot.filler.repeat(width)
  if slot == :period { period_name(number) } else { number.zero_pad(width) }
}

// Returns false if the field has no use for the key, so that the caller can pass it on. That
// includes an arrow that points out of either end.
pub fn Field.press(edit self, key: Key) -> Bool {
  // A key that's no use changes nothing. Nor can passing through the day lose the one that's
  // remembered, whether by an arrow, a separator or the rest of a month's name.
  claim if not result { identical(self, old self) }
  claim if key is :left | :right { identical(@contents, old @contents) }
  claim if key is :char(char) and unicode.digit_value(char) is none { @keeps(:day, old self) }

  // A key changes only the active slot. A letter that ends a number changes only the next one.
  claim every other: Slot {
    @keeps(other, old self)
      or if key is :char(char) and (old self).is_ended_by(char) {
        other == @contents.layout.slots[old @position + 1]
      } else {
        other == (old self).active()
      }
  }

  // Where each key leaves focus. The next claim settles it for a digit.
  claim match key {
    :char(char) if (old self).is_ended_by(char) => old @position < @position <= old @position + 2
    :char(_) => old @position <= @position <= old @position + 1
    :left => @position == max(old @position - 1, 0)
    :right => @position == min(old @position + 1, @contents.layout.slots.size - 1)
    :up | :down | :delete => @position == old @position
    :backspace => @position
      == if (old self).is_empty_slot() { max(old @position - 1, 0) } else { old @position }
  }

  // A digit moves focus on by one slot exactly when no further digit could be valid.
  claim if key is :char(char) and unicode.digit_value(char) is some(digit) {
    @position == old @position + if (old self).is_finished_by(digit) { 1 } else { 0 }
  }

  // The slot takes the number that its digits make, and they wait for as long as another could
  // follow. A digit that doesn't fit is refused.
  claim if key is :char(char) and unicode.digit_value(char) is some(digit) {
    if (old self).joined_by(digit) is some(typed) {
      result and @has_typed(typed, old self)
    } else {
      not result
    }
  }

  // A digit never throws away those that are waiting, and always starts a slot that has none.
  claim if key is :char(char) and unicode.digit_value(char) is some(digit) {
    if result {
      @holds_digits((old self).active(), (old self).digits().number * 10 + digit)
    } else {
      (old self).digits().count > 0 or (old self).active() == :period
    }
  }

  claim if key is :up { @has_spun(1, old self) and @has_reached_stop(1, old self) }
  claim if key is :down { @has_spun(-1, old self) and @has_reached_stop(-1, old self) }
  claim if key is :up and @allowed is none { @has_stepped(1, old self) }
  claim if key is :down and @allowed is none { @has_stepped(-1, old self) }

  // Backspace works from what's on show, which for a day may not be what's remembered.
  claim if key is :backspace and (old self).active() != :period and not (old self).is_empty_slot() {
    @digits().number == (old self).digits_on_show().number / 10
      and @digits().count == (old self).digits_on_show().count - 1
  }

  claim if key is :delete or (key is :backspace and (old self).active() == :period) {
    @contents.shown((old self).active()) is none and @digits().count == 0
  }

  // Typing never moves focus on from a slot that's still blank.
  claim if key is :char(_) and @position != old @position {
    @contents.shown((old self).active()) is not none
      and @contents.shown(@contents.layout.slots[@position - 1]) is not none
  }

  match key {
    :char(char) => return @type_char(char)
    :left => return @move_to(@position - 1)
    :right => return @move_to(@position + 1)
    :up => @spin(1)
    :down => @spin(-1)
    :backspace => return @backspace()
    :delete => @choose(none)
  }

  true
}

// Presses a key for each character of a text. Returns false if the field had no use for one of
// them.
pub fn Field.type_text(edit self, text: Str) -> Bool {
  // Only the slots that focus passes through can change.
  claim @position >= old @position
  claim every slot: Slot {
    @is_between(slot, old @position, @position) or @keeps(slot, old self)
  }

  var used_all = true
  for char in text.chars {
    if not @press(:char(char)) { used_all = false }
  }

  used_all
}

fn Field.type_char(edit self, char: Char) -> Bool {
  if unicode.digit_value(char) is some(digit) { return @type_digit(digit) }
  if is_separator(char) { return @type_separator(char) }
  if @ends_number(char) { @advance() }
  @type_letter(char)
}

// Whether a letter is meant for the next slot, as the J of 1Jan is, and so stands for a separator
// too.
fn Field.ends_number(self, letter: Char) -> Bool {
  next = @contents.layout.slots.get(@position + 1) else return false
  @digits().count > 0
    and @contents.shown(@active()) is not none
    and not starts_name(@active(), letter)
    and starts_name(next, letter)
}

fn Field.type_digit(edit self, digit: Digit) -> Bool {
  slot = @active()
  if slot == :period { return false }

  range = @contents.typing_range(slot)
  digits = @digits().then(digit, range) else return false
  if digits.can_grow(range) {
    @set_digits(digits)
  } else {
    @choose(@contents.number_for(slot, digits))
    @advance()
  }

  true
}

// Shows digits that are waiting for another.
fn Field.set_digits(edit self, digits: Digits) {
  proved require @active() != :period and digits.count < @contents.layout.range(@active()).width

  @choose(@contents.number_for(@active(), digits))
  @typing = :digits(digits)
}

// Gives the active slot a number, or blanks it, in place of whatever was being typed.
fn Field.choose(edit self, number: Int?) {
  proved require if number is some(n) { @contents.layout.range(@active()).has(n) }

  @finish_typing()
  @contents.choose(@active(), number)
}

// Letters choose a month or a period by its name, and advance once only one name is left.
fn Field.type_letter(edit self, letter: Char) -> Bool {
  // The rest of a name mustn't reach the next slot, where the m of "pm" could mean March.
  if @typing is :rest_of(name) and name.then(letter) is some(longer) {
    @typing = :rest_of(longer)
    return true
  }

  slot = @active()
  so_far = if @typing is :letters(letters) { letters } else { "" }
  spelling = Spelling { slot, letters: so_far }.then(letter)
    else Spelling { slot, letters: "" }.then(letter)
    else return false

  matches = spelling.matches()
  @choose(matches.first())
  if matches.size > 1 {
    @typing = :letters(spelling.letters)
  } else {
    @advance()
    @typing = :rest_of(spelling)
  }

  true
}

// A separator ends a number or a name that could have gone on. It skips no slot once focus has
// advanced by itself, so 1/6 and 01/06 come to the same thing.
fn Field.type_separator(edit self, separator: Char) -> Bool {
  if @typing is :letters(_) or @digits().count > 0 {
    if @contents.shown(@active()) is none { return false }
    @advance()
  } else if separator != '.' {  // A name goes on after a dot, as in "a.m."
    @finish_typing()
  }

  true
}

// Removes the last digit that the active slot shows, or leaves a blank slot for the one before it.
fn Field.backspace(edit self) -> Bool {
  slot = @active()
  if @digits().count > 0 {
    @set_digits(@digits().without_last())
    return true
  }

  number = @contents.shown(slot) else return @move_to(@position - 1)
  if slot == :period {
    @choose(none)
  } else {
    @set_digits(Digits { number, count: @contents.layout.range(slot).width }.without_last())
  }

  true
}

// In the last slot, focus stays where it is and the next digit starts that slot again.
fn Field.advance(edit self) {
  @finish_typing()
  _ = @move_to(@position + 1)
}

// Call this when the field loses focus. A slot's number is then shown in full, and one that was
// only partly typed, such as a month of 0, is shown as blank.
pub fn Field.finish_typing(edit self) {
  claim @typing is :nothing and identical(@contents, old @contents)

  @typing = :nothing
}

// Makes a slot the active one, as a click does. Returns false if the field has no such slot.
pub fn Field.focus(edit self, slot: Slot) -> Bool {
  claim result == @contents.layout.has(slot)
  claim if result { @active() == slot and @typing is :nothing } else { identical(self, old self) }
  claim identical(@contents, old @contents)

  @move_to(@contents.layout.slots.find(slot) else return false)
}

fn Field.move_to(edit self, position: Int) -> Bool {
  if not 0 <= position < @contents.layout.slots.size { return false }
  @finish_typing()
  @position = position
  true
}

// Spins the active slot by several steps at once, as a wheel or Page Up does. Up is positive.
pub fn Field.spin(edit self, steps: Int) {
  claim if steps == 0 { identical(@contents, old @contents) }
  claim @has_spun(steps, old self)
  claim if steps == 1 or steps == -1 { @has_reached_stop(steps, old self) }
  claim if (steps == 1 or steps == -1) and @allowed is none { @has_stepped(steps, old self) }

  @finish_typing()
  @contents.spin(@active(), stops_for(@contents, @active(), @allowed), steps)
}

// Whether a slot still has the number that was chosen for it, even one that its month cuts back.
spec fn Field.keeps(self, slot: Slot, before: Field) -> Bool {
  @contents.chosen(slot) == before.contents.chosen(slot)
}

// Whether every slot shows the number that it did before.
internal spec fn Field.shows_same(self, before: Field) -> Bool {
  every slot: Slot { @contents.shown(slot) == before.contents.shown(slot) }
}

spec fn Field.is_filled(self) -> Bool { @contents.is_filled() }

spec fn Field.is_leftmost_blank(self, slot: Slot) -> Bool {
  slots = @contents.layout.slots
  @contents.shown(slot) is none and any index, each in slots {
    each == slot and every left in 0..index { @contents.shown(slots[left]) is not none }
  }
}

spec fn Field.is_too_early(self) -> Bool {
  @allowed is some(allowed) and is_before(point_of(@contents), allowed.earliest)
}

spec fn Field.is_too_late(self) -> Bool {
  @allowed is some(allowed) and is_before(allowed.latest, point_of(@contents))
}

spec fn Field.is_off_step(self) -> Bool {
  minutes = @contents.shown(:minute) else @contents.shown(:minutes) else 0
  @allowed is some(allowed) and minutes % allowed.grid.step != 0
}

internal spec fn Field.is_allowed(self) -> Bool {
  not @is_too_early() and not @is_too_late() and not @is_off_step()
}

spec fn Field.is_between(self, slot: Slot, first: Int, last: Int) -> Bool {
  any index, each in @contents.layout.slots { each == slot and first <= index <= last }
}

// The digits that are waiting in the active slot, or else its number at its full width.
spec fn Field.digits_on_show(self) -> Digits {
  number = @contents.shown(@active()) else return @digits()
  if @digits().count > 0 { return @digits() }
  Digits { number, count: @contents.layout.range(@active()).width }
}

// Whether the active slot has neither a number nor digits on show.
spec fn Field.is_empty_slot(self) -> Bool {
  @contents.shown(@active()) is none and @digits().count == 0
}

// The active slot's digits with one more, or none if it doesn't fit.
spec fn Field.joined_by(self, digit: Digit) -> Digits? {
  if @active() == :period { return none }
  @digits().then(digit, @contents.typing_range(@active()))
}

// Whether a slot has this number, or the digits that are waiting in it make that number.
spec fn Field.holds_digits(self, slot: Slot, number: Int) -> Bool {
  @contents.chosen(slot) == number
    or (@active() == slot and @digits().count > 0 and @digits().number == number)
}

// Whether a character is a letter that ends the waiting number. The digits have to make a number
// already, and the letter has to be no use to their slot, but start a name in the very next.
internal spec fn Field.is_ended_by(self, char: Char) -> Bool {
  slots = @contents.layout.slots
  unicode.digit_value(char) is none
    and not is_separator(char)
    and @digits().count > 0
    and @contents.number_for(@active(), @digits()) is not none
    and not starts_name(@active(), char)
    and @position + 1 < slots.size
    and slots[@position + 1] is :month | :period
    and starts_name(slots[@position + 1], char)
}

// Whether a digit leaves the active slot with no room for another, and there's a slot to go on to.
spec fn Field.is_finished_by(self, digit: Digit) -> Bool {
  @joined_by(digit) is some(typed)
    and @position + 1 < @contents.layout.slots.size
    and not typed.could_go_on(@contents.typing_range(@active()))
}

spec fn Field.has_typed(self, typed: Digits, before: Field) -> Bool {
  slot = before.active()
  range = before.contents.typing_range(slot)
  is_number = range.has(typed.number) and (slot != :year or typed.count == 4)
  @contents.chosen(slot) == (if is_number { some(typed.number) } else { none })
    and @digits() == if typed.could_go_on(range) { typed } else { no_digits }
}

// Whether the active slot shows the next number up or down, or has wrapped around at an end. One
// that was blank only has to have a number.
spec fn Field.has_stepped(self, step: Int, before: Field) -> Bool {
  slot = before.active()
  range = before.contents.range(slot)
  now = @contents.shown(slot) else return false
  was = before.contents.shown(slot) else return true
  now == if range.has(was + step) { was + step } else if step > 0 { range.low } else { range.high }
}

// Whether the active slot has gone this many steps along its stops, if it had a number to start
// from.
spec fn Field.has_spun(self, steps: Int, before: Field) -> Bool {
  slot = before.active()
  from = before.contents.shown(slot) else return true
  if steps == 0 { return @keeps(slot, before) }
  @contents.chosen(slot) == stops_for(before.contents, slot, before.allowed).after(from, steps)
}

// Whether a field differs from an earlier one just by a spin.
internal spec fn Field.is_spun_from(self, before: Field, steps: Int) -> Bool {
  @has_spun(steps, before)
    and @position == before.position
    and identical(@contents.layout, before.contents.layout)
    and identical(@allowed, before.allowed)
    and every other: Slot { other == before.active() or @keeps(other, before) }
}

internal proof fn spins_back(start: Field, away: Field, back: Field, steps: i32) {
  require start.active() is :month | :year and start.value() is not none
  require away.is_spun_from(start, steps) and back.is_spun_from(away, -Int(steps))
  claim back.value() == start.value()

  slot = start.active()
  if start.allowed is some(allowed) { spans_contents(allowed.grid, start.contents) }
  if start.contents.shown(slot) is some(number) {
    stops_at_allowed(start.contents, slot, start.allowed, number)
    stops_stay(start.contents, away.contents, slot, start.allowed)
    away_and_back(stops_for(start.contents, slot, start.allowed), number, steps)
  }

  prove every each: Slot { back.keeps(each, start) }
  prove identical(back.contents, start.contents)
}

// Whether the active slot shows a stop, and skipped no other to get there.
spec fn Field.has_reached_stop(self, step: Int, before: Field) -> Bool {
  slot = before.active()
  now = @contents.shown(slot) else return false
  is_stop(before.contents, slot, before.allowed, now) and every number: Int {
    if is_stop(before.contents, slot, before.allowed, number) {
      not before.contents.skips(slot, number, now, step)
    }
  }
}

// Whether these digits could be waiting in a slot, given the number that it shows.
spec fn stands_for(digits: Digits, contents: Contents, slot: Slot) -> Bool {
  range = contents.layout.range(slot)
  is_number = slot != :year and digits.count > 0 and range.has(digits.number)
  slot != :period
    and digits.count < range.width
    and if is_number { contents.shown(slot) == digits.number } else { contents.shown(slot) is none }
}

// Whether a text reads as the number that a slot shows. A blank slot has its filler, or else digits
// that aren't a number yet.
spec fn Field.is_text_for(self, slot: Slot, text: Str) -> Bool {
  match @contents.shown(slot) {
    some(period) if slot == :period => text == if period == am { "AM" } else { "PM" }
    some(number) => text.to_int() == number
    none if slot == @active() and @digits().count > 0 => text.to_int() == @digits().number
    none => text == slot.filler.repeat(@contents.layout.range(slot).width)
  }
}

// Whether a value says the same as the numbers in the slots.
spec fn Field.shows(self, value: Value) -> Bool {
  slots = @contents
  hour = match (slots.shown(:hour), slots.shown(:period)) {
    (some(12), some(period)) => some(if period == am { 0 } else { 12 })
    (some(hour), some(period)) => some(if period == am { hour } else { hour + 12 })
    (hour, _) => hour
  }

  seconds = 86_400 * (slots.shown(:days) else 0)
    + 3600 * (slots.shown(:hours) else 0)
    + 60 * (slots.shown(:minutes) else 0)
    + (slots.shown(:seconds) else 0)

  value.year == slots.shown(:year)
    and value.month == slots.shown(:month)
    and value.day == slots.shown(:day)
    and value.hour == hour
    and value.minute == slots.shown(:minute)
    and value.second == slots.shown(:second)
    and if slots.layout.is_duration() {
      value.duration is some(duration) and duration.micros() == 1_000_000 * seconds
    } else {
      value.duration is none
    }
}

// Whether the field's value is the one that was given, less what there's no slot for.
spec fn Field.is_part_of(self, held: Value, given: Value) -> Bool {
  layout = @contents.layout
  unit = if layout.has(:seconds) {
    1s
  } else if layout.has(:minutes) {
    1m
  } else if layout.has(:hours) {
    1h
  } else {
    24h
  }

  (not layout.has(:year) or held.year == given.year)
    and (not layout.has(:month) or held.month == given.month)
    and (not layout.has(:day) or held.day == given.day)
    and (not layout.has(:hour) or held.hour == given.hour)
    and (not layout.has(:minute) or held.minute == given.minute)
    and (not layout.has(:second) or held.second == given.second)
    and if held.duration is some(kept) {
      given.duration is some(whole) and 0 <= whole.micros() - kept.micros() < unit.micros()
    } else {
      true
    }
}

spec fn can_fill(value: Value, slot: Slot) -> Bool {
  match slot {
    :year => value.year is some(year) and year != 0
    :month => value.month is not none
    :day => value.day is not none
    :hour | :period => value.hour is not none
    :minute => value.minute is not none
    :second => value.second is not none
    :days | :hours | :minutes | :seconds => value.duration is not none
  }
}
