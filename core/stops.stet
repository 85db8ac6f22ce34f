// The numbers that a spin stops at, and where a number of steps among them ends.

pub data Run { low: Int, high: Int, step: Int }

// There's always at least one, and they go up. A year or a duration can have millions, which a run
// holds without listing them.
pub type Stops = run(Run) | listed(List<Int>)

fn Stops.size(self) -> Int {
  match self {
    :run(run) => (run.high - run.low) / run.step + 1
    :listed(numbers) => numbers.size
  }
}

fn Stops.at(self, index: Int) -> Int {
  match self {
    :run(run) => run.low + index * run.step
    :listed(numbers) => numbers[index]
  }
}

fn Stops.count_below(self, number: Int) -> Int {
  match self {
    :run(run) => (number - run.low).ceil_div(run.step).clamp(0, @size())
    :listed(numbers) => numbers.partition_point(stop => stop < number)
  }
}

pub fn Stops.lowest(self) -> Int { @at(0) }

pub fn Stops.highest(self) -> Int { @at(@size() - 1) }

// Returns where a spin ends, wrapping around. From a number that isn't a stop, the first step goes
// to the next stop in its direction.
pub fn Stops.after(self, start: Int, steps: Int) -> Int {
  index = if steps > 0 { @count_below(start + 1) - 1 } else { @count_below(start) }
  @at((index + steps.floor_mod(@size())).floor_mod(@size()))
}
