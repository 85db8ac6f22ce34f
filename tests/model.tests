// Compares a Field with a slow model of its calls. The model works on texts, and finds out whether
// a digit could be valid by searching every number that the slot could hold. For limits, it keeps a
// list of every value that they allow.

import random
import segmented { Field, Key, Limits, Move, MoveError, Options, Reason, Slot, Value }
import time { Date }

// `letters` are the start of several names, and `name_left` is the rest of one that's been chosen.
type Model {
  slots: List<Slot>,
  at: Int = 0,
  numbers: Map<Slot, Int> = Map(),
  typed: Text = "",
  letters: Text = "",
  name_left: Text = "",
  window: Window? = none,
}

type Numbers = Map<Slot, Int>

// Every value from the earliest to the latest, in order, whether or not it's on the step.
type Window { values: List<Numbers>, step: Int }

fn Window.allowed(self) -> List<Numbers> { @values.filter(value => is_on_step(value, @step)) }

fn is_on_step(value: Numbers, step: Int) -> Bool {
  (value.get(:minute) else value.get(:minutes) else 0) % step == 0
}

const largest_first: List<Slot> = [
  :year,
  :month,
  :day,
  :period,
  :hour,
  :minute,
  :second,
  :days,
  :hours,
  :minutes,
  :seconds,
]

fn to_value(numbers: Numbers) -> Value {
  hour = numbers.get(:hour).map(hour => match numbers.get(:period) {
    some(period) => hour % 12 + 12 * period
    none => hour
  })

  units = [(Slot.days, 86_400), (:hours, 3600), (:minutes, 60), (:seconds, 1)]
  seconds = units.sum(((slot, unit)) => unit * (numbers.get(slot) else 0))
  Value {
    year: numbers.get(:year),
    month: numbers.get(:month),
    day: numbers.get(:day),
    hour,
    minute: numbers.get(:minute),
    second: numbers.get(:second),
    duration: if units.any(((slot, _)) => numbers.has(slot)) { 1s * seconds } else { none },
  }
}

fn rank(numbers: Numbers) -> List<Int> {
  value = to_value(numbers)
  parts: List<Int?> = [value.year, value.month, value.day, value.hour, value.minute, value.second]
  parts.filter_map(part => part) + [value.duration?.seconds() else 0]
}

fn width(slot: Slot) -> Int {
  if slot == :year { 4 } else { 2 }
}

// Lists what a slot can hold, if only the known slots limit it.
fn Model.choices(self, slot: Slot, known: [Slot]) -> List<Int> {
  (low, high) = match slot {
    :year => (1, 9999)
    :month => (1, 12)
    :day => (1, 31)
    :hour => if @slots.has(:period) { (1, 12) } else { (0, 23) }
    :minute | :second => (0, 59)
    :period => (0, 1)
    :days => (0, 99)
    :hours => (0, if @slots.has(:days) { 23 } else { 99 })
    :minutes => (0, if @slots.has(:hours) { 59 } else { 99 })
    :seconds => (0, if @slots.has(:minutes) { 59 } else { 99 })
  }

  year = if known.has(:year) { @numbers.get(:year) else 2024 } else { 2024 }
  month = if known.has(:month) { @numbers.get(:month) else 12 } else { 12 }
  List
    .filled_by(high - low + 1, i => low + i)
    .filter(number => slot != :day or Date.of(year, month, number) is not none)
}

fn Model.shown(self, slot: Slot) -> Int? {
  number = try @numbers.get(slot)
  if slot == :day { @choices(:day, @slots).last_where(day => day <= number) } else { number }
}

// Whether the active slot can hold a number that's written as this text, or as this text and more.
fn Model.can_start_with(self, text: Str) -> Bool {
  slot = @slots[@at]
  @choices(slot, @slots[..@at]).any(number => {
    number.zero_pad(width(slot)).starts_with(text) or "{number}".starts_with(text)
  })
}

fn Model.end_typing(edit self) { (@typed, @letters, @name_left) = ("", "", "") }

fn Model.write(edit self, text: Str) {
  slot = @slots[@at]
  @end_typing()
  @typed = text
  _ = @numbers.swap_remove(slot)
  if text.to_int() is some(number) and (slot != :year or text.size == 4) {
    if @choices(slot, []).has(number) { @numbers[slot] = number }
  }
}

fn Model.go(edit self, to: Int) -> Bool {
  if not 0 <= to < @slots.size { return false }
  @end_typing()
  @at = to
  true
}

fn Model.finish_slot(edit self) {
  @end_typing()
  _ = @go(@at + 1)
}

fn Model.stops(self) -> List<Int> {
  slot = @slots[@at]
  choices = @choices(slot, @slots)
  window = @window else return choices
  larger = largest_first[..largest_first.find(slot) else 0]
  fixed = @slots[..@at].filter(other => larger.has(other) and @numbers.has(other))
  shown = @on_show()
  matching = window.allowed().filter(value => fixed.all(other => value[other] == shown[other]))
  numbers = Set.of(matching.map(value => value[slot]))
  stops = choices.filter(number => numbers.has(number))
  if not stops.is_empty() { return stops }
  choices.filter(number => slot is not :minute | :minutes or number % window.step == 0)
}

fn Model.spin(edit self, step: Int) {
  slot = @slots[@at]
  stops = @stops()
  (lowest, highest) = (stops[0], stops[stops.size - 1])
  @end_typing()
  @numbers[slot] = match @shown(slot) {
    some(number) if step > 0 => stops.first_where(stop => stop > number) else lowest
    some(number) => stops.last_where(stop => stop < number) else highest
    none if slot == :year => stops.min_by(stop => (stop - 2000).abs()) else lowest
    none => if step > 0 { lowest } else { highest }
  }
}

fn Model.on_show(self) -> Numbers {
  Map.of_pairs(@slots.filter_map(slot => @shown(slot).map(number => (slot, number))))
}

fn Model.reason(self) -> Reason? {
  if @slots.first_where(slot => not @numbers.has(slot)) is some(slot) { return :blank(slot) }
  window = try @window
  shown = @on_show()
  if rank(shown) < rank(window.values[0]) { return :too_early }
  if rank(shown) > rank(window.values[window.values.size - 1]) { return :too_late }
  if is_on_step(shown, window.step) { none } else { :off_step }
}

fn Model.set(edit self, numbers: Numbers) {
  if @slots.all(slot => @shown(slot) == numbers[slot]) { return }
  @end_typing()
  for slot in @slots { @numbers[slot] = numbers[slot] }
}

fn Model.correct(edit self) {
  if @reason() is none | some(:blank(_)) { return }
  allowed = (@window else return).allowed()
  shown = @on_show()
  better = allowed.first_where(value => rank(value) > rank(shown)) else allowed[allowed.size - 1]
  is_same_date = [Slot.year, :month, :day].all(slot => better.get(slot) == shown.get(slot))
  @end_typing()
  for slot, number in better {
    if slot != :day or not is_same_date { @numbers[slot] = number }
  }
}

// Walks a day or a month at a time. Returns why the move is refused, if it is.
fn Model.move_date(edit self, move: Move) -> MoveError? {
  (count, needed): (Int, List<Slot>) = match move {
    :days(days) => (days, [:year, :month, :day])
    :months(steps) => (steps, [:year, :month])
  }

  if needed.first_where(slot => not @slots.has(slot)) is some(slot) { return :no_slot(slot) }
  blank = @slots.first_where(slot => needed.has(slot) and not @numbers.has(slot))
  if blank is some(slot) { return :blank(slot) }
  if count == 0 { return none }

  var date = @on_show()
  for _ in 0..count.abs() {
    date = next_date(needed, date, count.sign()) else return :out_of_range
  }

  @end_typing()
  for slot in needed { @numbers[slot] = date[slot] }
  none
}

// Steps the smallest slot that has room, and starts those after it again, as an odometer does.
fn next_date(slots: [Slot], take date: Numbers, step: Int) -> Numbers? {
  index = try slots.find_last_where(slot => in_time_order(slots, slot, date).has(date[slot] + step))
  date[slots[index]] += step
  for slot in slots[index + 1..] {
    choices = in_time_order(slots, slot, date)
    date[slot] = choices[if step > 0 { 0 } else { choices.size - 1 }]
  }

  date
}

fn Model.text(self, slot: Slot) -> Text {
  if slot == @slots[@at] and @typed != "" { return @typed }
  number = @shown(slot) else {
    return if slot == :period { "--" } else { slot.name.first_bytes(1).repeat(width(slot)) }
  }

  if slot == :period { ["AM", "PM"][number] } else { number.zero_pad(width(slot)) }
}

const months =
  "january february march april may june july august september october november december"

fn names_in(slot: Slot) -> List<Str> {
  (if slot == :month { months } else if slot == :period { "am pm" } else { "" }).words().list()
}

fn Model.type_letter(edit self, letter: Str) -> Bool {
  // A letter that only the very next slot can use is a separator too, after a waiting number.
  is_wanted = @slots[@at..].map(slot => names_in(slot).any(name => name.starts_with(letter)))
  if @typed != "" and @numbers.has(@slots[@at]) and is_wanted is [false, true, ..] {
    @finish_slot()
  }

  if @name_left.strip_prefix(letter) is some(rest) {
    @name_left = rest
    return true
  }

  slot = @slots[@at]
  names = names_in(slot)
  for start in ["{@letters}{letter}", "{letter}"] {
    first = names.find_where(name => name.starts_with(start)) else continue
    @end_typing()
    @numbers[slot] = if slot == :month { first + 1 } else { first }
    if names.count(name => name.starts_with(start)) > 1 {
      @letters = start
    } else {
      @finish_slot()
      @name_left = names[first][start.size..]
    }

    return true
  }

  false
}

fn Model.press(edit self, key: Key) -> Bool {
  slot = @slots[@at]
  match key {
    :char('/' | '.') if @typed != "" or @letters != "" => {
      if not @numbers.has(slot) { return false }
      @finish_slot()
    }
    :char('/') => @end_typing()
    :char('.') => {}
    :char(letter) if not letter.is_digit() => return @type_letter("{letter.lower_ascii()}")
    :char(digit) => {
      if slot == :period { return false }
      longer = "{@typed}{digit}"
      if @typed != "" and not @can_start_with(longer) { return false }
      @write(longer)
      if not "0123456789".bytes.any(next => @can_start_with("{@typed}{Char(next)}")) {
        @finish_slot()
      }
    }
    :left => return @go(@at - 1)
    :right => return @go(@at + 1)
    :up => @spin(1)
    :down => @spin(-1)
    :delete => @write("")
    :backspace if @typed == "" and not @numbers.has(slot) => return @go(@at - 1)
    :backspace => {
      text = @text(slot)
      @write(if slot == :period { "" } else { text[..text.size - 1] })
    }
  }

  true
}

// Holds what `sample` has for each slot.
const sample_numbers = Map.of_pairs([
  (Slot.year, 2028),
  (:month, 2),
  (:day, 29),
  (:hour, 9),
  (:minute, 30),
  (:second, 5),
  (:period, 0),
  (:days, 0),
  (:hours, 0),
  (:minutes, 1),
  (:seconds, 30),
])

const sample = Value {
  year: 2028,
  month: 2,
  day: 29,
  hour: 9,
  minute: 30,
  second: 5,
  duration: 90s,
}

type Call =
  | press(Key)
  | type_text(Text)
  | focus(Slot)
  | spin(Int)
  | finish_typing
  | set
  | show(Numbers)
  | set_limits(Window?, Limits)
  | correct
  | move_date(Move)
  | paste_april
  | clear

// Makes a call on both, and expects them to give the same answer and then to show the same.
fn make(call: Call, edit field: Field, edit model: Model) {
  match call {
    :press(key) => expect field.press(key) == model.press(key)
    :type_text(text) => {
      var used_all = true
      for char in text.chars {
        if not model.press(:char(char)) { used_all = false }
      }

      expect field.type_text(text) == used_all
    }
    :focus(slot) => expect field.focus(slot) == model.go(model.slots.find(slot) else -1)
    :spin(steps) => {
      field.spin(steps)
      model.end_typing()
      for _ in 0..steps.abs() { model.spin(steps.sign()) }
    }
    :finish_typing => {
      field.finish_typing()
      model.end_typing()
    }
    :set => {
      field.set(sample)
      var numbers = copy sample_numbers
      if not model.slots.has(:minutes) { numbers[:seconds] = 90 }
      model.set(numbers)
    }
    :show(numbers) => {
      field.set(to_value(numbers))
      model.set(numbers)
    }
    :set_limits(window, limits) if window?.allowed().is_empty() == true => {
      expect field.set_limits(limits) fails :nothing_allowed
    }
    :set_limits(window, limits) => {
      field.set_limits(limits)
      model.window = window
    }
    :correct => {
      field.correct()
      model.correct()
    }
    :move_date(move) => match model.move_date(move) {
      some(why) => expect field.move_date(move) fails e and e == why
      none => field.move_date(move)
    }
    :paste_april if model.slots.has(:month) => {
      field.paste("April")
      model.end_typing()
      model.numbers[:month] = 4
    }
    :paste_april => expect field.paste("April") fails _
    :clear => {
      field.clear()
      model = Model { slots: model.slots, window: model.window }
    }
  }

  active = model.slots[model.at]
  expect field.active() == active
  expect field.segments().map(part => (part.slot, part.text, part.number, part.is_active))
    == model.slots.map(slot => (slot, model.text(slot), model.shown(slot), slot == active))
  expect field.why_no_value() == model.reason()
  expect (field.value() is not none) == (model.reason() is none)
  if field.value() is some(value) {
    expect (value.year, value.month, value.day)
      == (model.shown(:year), model.shown(:month), model.shown(:day))
  }
}

const layouts: List<List<Slot>> = [
  [:month, :day, :year],
  [:day, :month, :year],
  [:year, :month, :day],
  [:year, :day, :month],
  [:month, :day, :hour, :minute],
  [:period, :hour, :minute],
  [:hour, :minute, :second, :period, :month],
  [:hour, :period],
  [:day, :month, :period, :hour],
  [:minutes, :seconds],
  [:days, :hours, :minutes, :seconds],
]

// Digits come up most, and the small ones most of all, since they're the ones that have to wait.
fn random_key(edit rng: random.Rng) -> Key {
  others: [Key; 8] = [:char('/'), :left, :left, :right, :up, :down, :backspace, :delete]
  digits = "0011222333456789"
  if rng.below(2) == 0 { others[rng.below(8)] } else { :char(Char(digits[rng.below(digits.size)])) }
}

fn random_move(edit rng: random.Rng) -> Move {
  reach = [1, 3, 70][rng.below(3)]
  count = rng.below(2 * reach + 1) - reach
  if rng.below(2) == 0 { :days(count) } else { :months(count) }
}

fn random_call(edit rng: random.Rng, slots: [Slot]) -> Call {
  letters = "aAjJmMpurlyfe.x"
  texts = ["31", "0229", "2028", "p.m./mar", "June/5", "1x2"]
  match rng.below(25) {
    0..=3 => :press(:char(Char(letters[rng.below(letters.size)])))
    4 => :type_text(texts[rng.below(texts.size)])
    5 => :focus(slots.get(rng.below(slots.size + 1)) else :second)
    6 => :spin(rng.below(7) - 3)
    7 => [Call.finish_typing, :set, :paste_april, :clear][rng.below(4)]
    8 => :move_date(random_move(edit rng))
    else => :press(random_key(edit rng))
  }
}

test "a field agrees with the model after every call" (seed: u32) {
  var rng = random.new(seed)
  slots = layouts[rng.below(layouts.size)]
  clock = if slots.has(:period) { :twelve_hour } else { segmented.HourCycle.twenty_four_hour }
  var field = Field.new(slots, Options { clock }), model = Model { slots }
  for _ in 0..90 { make(random_call(edit rng, slots), edit field, edit model) }
}

// Lists a slot's numbers from its earliest, given the larger slots. 12 o'clock comes before 1.
fn in_time_order(slots: [Slot], slot: Slot, numbers: Numbers) -> List<Int> {
  choices = Model { slots, numbers }.choices(slot, slots)
  if slot == :hour and slots.has(:period) { choices.sorted_by(hour => hour % 12) } else { choices }
}

// Lists up to a number of values in order, starting with this one.
fn values_from(slots: [Slot], start: Numbers, count: Int) -> List<Numbers> {
  order = largest_first.filter(slot => slots.has(slot))
  var values: List<Numbers> = [copy start], value = copy start
  while values.size < count {
    index = order.find_last_where(slot => in_time_order(slots, slot, value).last() != value[slot])
      else break
    choices = in_time_order(slots, order[index], value)
    value[order[index]] = choices[(choices.find(value[order[index]]) else 0) + 1]
    for slot in order[index + 1..] { value[slot] = in_time_order(slots, slot, value)[0] }
    values.push(value)
  }

  values
}

// The ends of each slot come up most, since that's where a value carries.
fn random_value(edit rng: random.Rng, slots: [Slot]) -> Numbers {
  var value = Numbers()
  for slot in largest_first.filter(slot => slots.has(slot)) {
    choices = if slot == :year {
      [1, 1999, 2027, 2028, 2100, 9999]
    } else {
      in_time_order(slots, slot, value)
    }

    value[slot] =
      choices[[0, rng.below(choices.size), choices.size - 1, choices.size - 1][rng.below(4)]]
  }

  value
}

// A window that starts or ends with the field's own first or last value gives no limit there.
fn random_limits(edit rng: random.Rng, slots: [Slot]) -> Call {
  start = random_value(edit rng, slots)
  count = 1 + rng.below([4, 40, 800][rng.below(3)])
  values = values_from(slots, start, count)
  step = if slots.has(:minute) or slots.has(:minutes) {
    [1, 5, 15, 20, 60][rng.below(5)]
  } else {
    1
  }

  is_first = slots.all(slot => start[slot] == in_time_order(slots, slot, start)[0])
  limits = Limits {
    earliest: if is_first { none } else { to_value(start) },
    latest: if values.size < count { none } else { to_value(values[count - 1]) },
    minute_step: step,
  }

  :set_limits(Window { values, step }, limits)
}

test "a field with limits agrees with the model, with its slots in any order" (seed: u32) {
  var rng = random.new(seed)
  parts = [Slot.year, :month, :day, :hour, :minute, :second]
  units = [Slot.days, :hours, :minutes, :seconds]
  var slots = if rng.below(4) > 0 {
    parts.filter(_ => rng.below(2) == 0)
  } else {
    copy units[rng.below(4)..].first_items(1 + rng.below(4))
  }

  if slots.is_empty() { slots = [:year, :month, :day] }
  if slots.has(:hour) and rng.below(2) == 0 { slots.push(:period) }
  rng.shuffle(edit slots)
  clock = if slots.has(:period) { :twelve_hour } else { segmented.HourCycle.twenty_four_hour }
  var field = Field.new(slots, Options { clock }), model = Model { slots }
  for turn in 0..60 {
    call: Call = match rng.below(12) {
      _ if turn % 20 == 0 => random_limits(edit rng, slots)
      _ if turn == 57 => :set_limits(none, Limits {})
      0 | 1 => :correct
      2 => :show(random_value(edit rng, slots))
      3 if model.window is some(window) => :show(window.values[rng.below(window.values.size)])
      4..=6 => :spin(rng.below(7) - 3)
      7 | 8 => :focus(slots[rng.below(slots.size)])
      else => random_call(edit rng, slots)
    }

    make(call, edit field, edit model)
  }
}

// Random calls seldom fill a date, so this keeps showing one.
test "moves agree with the model, with the slots in any order" (seed: u32) {
  var rng = random.new(seed)
  var slots = [Slot.day, :hour, :minute].filter(_ => rng.below(4) > 0) + [:year, :month]
  rng.shuffle(edit slots)
  var field = Field.new(slots), model = Model { slots }
  for turn in 0..40 {
    call: Call = match rng.below(2) {
      _ if turn % 8 == 0 => :show(random_value(edit rng, slots))
      _ if turn == 30 => random_limits(edit rng, slots)
      0 => :move_date(random_move(edit rng))
      else => random_call(edit rng, slots)
    }

    make(call, edit field, edit model)
  }
}

// Random calls seldom cut a day back, so this starts from one that is.
test "any three calls agree with the model, while the 31st is shown as the 29th" {
  calls: List<Call> = [
    :press(:left),
    :press(:right),
    :press(:up),
    :press(:backspace),
    :press(:delete),
    :press(:char('2')),
    :press(:char('/')),
    :type_text("feb"),
    :focus(:day),
    :focus(:month),
    :spin(0),
    :finish_typing,
    :set,
    :paste_april,
  ]

  slots = each([Slot.month, :day], [:day, :month])
  var field = Field.new(slots), model = Model { slots }
  for call in [
    Call.focus(:day),
    :type_text("31"),
    :focus(:month),
    :type_text("2"),
    :focus(each(Slot.day, :month)),
  ] {
    make(call, edit field, edit model)
  }

  for first in calls {
    for second in calls {
      for third in calls {
        var tried = copy field, expected = copy model

        // January then shows which day was remembered.
        for call in [first, second, third, :focus(:month), :type_text("01")] {
          make(call, edit tried, edit expected)
        }
      }
    }
  }
}
