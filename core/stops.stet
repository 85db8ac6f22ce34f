// The numbers that a spin stops at, and where a number of steps among them ends.

import ./layout { Range, largest_in_any_slot }

pub data Run { low: Int, high: Int, step: Int }

// There's always at least one, and they go up. A year or a duration can have millions, which a run
// holds without listing them.
pub type Stops = run(Run) | listed(List<Int>)

fn Stops.size(self) -> Int {
  proved require @is_sound()

  match self {
    :run(run) if run.step == 1 => run.high - run.low + 1  // Most spins are spared a division.
    :run(run) => (run.high - run.low) / run.step + 1
    :listed(numbers) => numbers.size
  }
}

fn Stops.at(self, index: Int) -> Int {
  proved require @is_sound() and 0 <= index < @size()
  claim @has(result)

  match self {
    :run(run) => run.low + index * run.step
    :listed(numbers) => numbers[index]
  }
}

fn Stops.count_below(self, number: Int) -> Int {
  // A spin up asks about the number after its start, which may be past any slot's.
  proved require @is_sound() and 0 <= number <= largest_in_any_slot + 1
  claim 0 <= result <= @size()
  claim every index in 0..@size() { (@at(index) < number) == (index < result) }

  match self {
    :run(run) if run.step == 1 => (number - run.low).clamp(0, @size())
    :run(run) => (number - run.low).ceil_div(run.step).clamp(0, @size())
    :listed(numbers) => numbers.partition_point(stop => stop < number)
  }
}

pub fn Stops.lowest(self) -> Int {
  proved require @is_sound()
  claim @has(result) and every stop: Int {
    if @has(stop) { result <= stop }
  }

  @at(0)
}

pub fn Stops.highest(self) -> Int {
  proved require @is_sound()
  claim @has(result) and every stop: Int {
    if @has(stop) { stop <= result }
  }

  @at(@size() - 1)
}

// Returns where a spin ends, wrapping around. From a number that isn't a stop, the first step goes
// to the next stop in its direction.
pub fn Stops.after(self, start: Int, steps: Int) -> Int {
  proved require @is_sound() and 0 <= start <= largest_in_any_slot
  claim @has(result) and if steps == 0 and @has(start) { result == start }
  claim if steps == 1 or steps == -1 {
    every stop: Int {
      if @has(stop) { not is_passed(stop, start, result, steps) }
    }
  }

  index = if steps > 0 { @count_below(start + 1) - 1 } else { @count_below(start) }
  @at((index + steps.floor_mod(@size())).floor_mod(@size()))
}

pub proof fn away_and_back(stops: Stops, start: Int, steps: i32) {
  require stops.is_sound() and stops.has(start)
  claim stops.after(stops.after(start, steps), -Int(steps)) == start

  size = stops.size()
  first = stops.count_below(start)
  prove first < size and stops.at(first) == start and stops.count_below(start + 1) == first + 1
  second = (first + Int(steps).floor_mod(size)).floor_mod(size)
  away = stops.at(second)
  prove stops.count_below(away) == second and stops.count_below(away + 1) == second + 1
  wraps_back(first, steps, size)
}

proof fn wraps_back(index: Int, steps: i32, size: Size) {
  require 0 <= index < size
  claim (
    (index + Int(steps).floor_mod(size)).floor_mod(size) + (-Int(steps)).floor_mod(size)
  ).floor_mod(size) == index
}

pub spec fn Stops.has(self, number: Int) -> Bool {
  match self {
    :run(run) => run.step > 0 and run.low <= number <= run.high and number % run.step == 0
    :listed(numbers) => numbers.has(number)
  }
}

pub spec fn Stops.is_sound(self) -> Bool {
  match self {
    :run(run) => 0 <= run.low <= run.high <= largest_in_any_slot
      and 1 <= run.step <= 60
      and run.low % run.step == 0
    :listed(numbers) => numbers.size > 0
      and (every number in numbers { 0 <= number <= largest_in_any_slot })
      and every i in 0..numbers.size {
        every j in 0..i { numbers[j] < numbers[i] }
      }
  }
}

pub spec fn Stops.is_unbroken(self) -> Bool { self is :run(run) and run.step == 1 }

pub spec fn Stops.is_within(self, range: Range) -> Bool {
  @is_sound() and every stop: Int {
    if @has(stop) { range.has(stop) }
  }
}

// Whether one step up or down, which may wrap around, passes over a number on its way.
pub spec fn is_passed(number: Int, from: Int, to: Int, step: Int) -> Bool {
  (low, high) = if step > 0 { (from, to) } else { (to, from) }
  if low < high { low < number < high } else { number > low or number < high }
}
