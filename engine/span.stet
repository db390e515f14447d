// What can happen in 1, 2, 4, 8 … microseconds. Any length of time is a sum of these spans, and
// each is worked out from the one that's half as long.
//
// The chance of staying put is kept apart from that of jumping, even away and back again. So
// nothing is ever subtracted, and a draw can skip a span with no jumps in one step, however long it
// is.
import random { Rng }
import ./weight { Weight }

// A state is known by its position in the model's list.
pub type Span {
  pub readonly length: Duration,
  // For each state, the chance of never leaving it.
  pub readonly stays: List<Weight>,
  // For each first and last state, the chance of getting there by at least one jump.
  pub readonly moves: List<List<Weight>>,
}
  claim is_square(@moves, @stays.size)
  claim every stay in @stays { stay.is_possible() }

// How the system came to be in its state at the end of a span.
pub type Arrival = stayed | moved_from(Int)

// How the jumps in a span are divided between its halves. If both have some, the number is the
// state at the midpoint.
pub type Split = second_half | first_half | both_halves(Int)

// The longest Duration is 2^60 microseconds.
pub const longest_level = 60

// Returns the spans that last for up to `longest`, where the one at level k lasts for 2^k
// microseconds. It's given the chances of each state being kept, and of each jump being made, in
// one microsecond.
pub fn ladder(
  take stays: List<Weight>,
  take jumps: List<List<Weight>>,
  longest: Duration,
) -> List<Span> {
  proved require is_square(jumps, stays.size)
  proved require every stay in stays { stay.is_possible() }
  claim is_ladder(result, (old stays).size) and can_fill(result, longest)
  claim identical(result[0].moves, old jumps)

  var spans: List<Span> = [Span { length: 1us, stays, moves: jumps }]
  for level in 0..longest_level {
    if spans[level].length > longest / 2 { break }
    spans.push(spans[level].doubled())
  }

  spans
}

// Turns the weight of each state at the start of this span into its weight at the end.
pub fn Span.carry(self, before: [Weight]) -> List<Weight> {
  require before.size == @stays.size
  claim result.size == before.size
  claim every to in 0..result.size {
    result[to].is_possible()
      == any from in 0..before.size { before[from].is_possible() and @can_reach(from, to) }
  }

  List.filled_by(@stays.size, to => @arrivals(before, to))
}

// Draws how the system came to be in `to`, where `after` is what `carry` made of `before`.
pub fn Span.draw_arrival(
  self,
  edit rng: Rng,
  before: [Weight],
  after: [Weight],
  to: Int,
) -> Arrival {
  require before.size == @stays.size, 0 <= to < before.size
  proved require after.size == before.size and after[to].is_possible()
  proved require any from in 0..before.size { before[from].is_possible() and @can_reach(from, to) }
  claim never panics
  claim match result {
    :stayed => before[to].is_possible()
    :moved_from(from) => @can_move(from, to) and before[from].is_possible()
  }

  prove any option in 0..@stays.size + 1 {
    @arrival_weight(before, to, Arrival.numbered(option)).is_possible()
  } by {
    prove @arrivals(before, to).is_possible()
  }

  Arrival.numbered(weight.pick(edit rng, @stays.size + 1, after[to], option => {
    @arrival_weight(before, to, Arrival.numbered(option))
  }))
}

fn Span.arrivals(self, before: [Weight], to: Int) -> Weight {
  require before.size == @stays.size, 0 <= to < before.size
  claim result.is_possible()
    == any from in 0..before.size { before[from].is_possible() and @can_reach(from, to) }

  weight.total(@stays.size + 1, option => @arrival_weight(before, to, Arrival.numbered(option)))
}

fn Arrival.numbered(option: Int) -> Arrival {
  if option == 0 { :stayed } else { :moved_from(option - 1) }
}

fn Span.arrival_weight(self, before: [Weight], to: Int, arrival: Arrival) -> Weight {
  match arrival {
    :stayed => before[to].times(@stays[to])
    :moved_from(from) => before[from].times(@moves[from][to])
  }
}

// Draws which halves of this span have jumps, given that it has some and what its ends are.
pub fn Span.draw_split(self, edit rng: Rng, half: Span, from: Int, to: Int) -> Split {
  require half.stays.size == @stays.size, 0 <= from < @stays.size, 0 <= to < @stays.size
  proved require @can_move(from, to) and half.can_move_in_two(from, to)
  claim never panics
  claim match result {
    :first_half | :second_half => half.can_move(from, to)
    :both_halves(middle) => half.can_move(from, middle) and half.can_move(middle, to)
  }

  prove any option in 0..@stays.size + 2 {
    half.split_weight(from, to, Split.numbered(option)).is_possible()
  } by {
    prove half.moves_in_two(from, to).is_possible()
  }

  Split.numbered(weight.pick(edit rng, @stays.size + 2, @moves[from][to], option => {
    half.split_weight(from, to, Split.numbered(option))
  }))
}

fn Span.doubled(self) -> Span {
  claim result.length == @length * 2 and result.doubles(self)

  count = @stays.size
  Span {
    length: @length * 2,
    stays: @stays.map(stay => stay.times(stay)),
    moves: List.filled_by(count, from => List.filled_by(count, to => @moves_in_two(from, to))),
  }
}

fn Span.moves_in_two(self, from: Int, to: Int) -> Weight {
  require 0 <= from < @stays.size, 0 <= to < @stays.size
  claim result.is_possible() == @can_move_in_two(from, to)

  weight.total(@stays.size + 2, option => @split_weight(from, to, Split.numbered(option)))
}

fn Split.numbered(option: Int) -> Split {
  match option {
    0 => :second_half
    1 => :first_half
    else => :both_halves(option - 2)
  }
}

// The chance of moving between two states in a certain way, where this span is each of the halves.
fn Span.split_weight(self, from: Int, to: Int, split: Split) -> Weight {
  match split {
    :second_half => @stays[from].times(@moves[from][to])
    :first_half => @moves[from][to].times(@stays[to])
    :both_halves(middle) => @moves[from][middle].times(@moves[middle][to])
  }
}

// The claims are about what's possible, and not how likely it is. These are their terms.

pub spec fn Span.can_move(self, from: Int, to: Int) -> Bool {
  0 <= from < @stays.size and 0 <= to < @stays.size and @moves[from][to].is_possible()
}

pub spec fn Span.can_reach(self, from: Int, to: Int) -> Bool { from == to or @can_move(from, to) }

pub spec fn Span.can_move_in_two(self, from: Int, to: Int) -> Bool {
  @can_move(from, to)
    or any middle in 0..@stays.size { @can_move(from, middle) and @can_move(middle, to) }
}

pub spec fn Span.doubles(self, half: Span) -> Bool {
  @stays.size == half.stays.size and every from in 0..@stays.size {
    every to in 0..@stays.size { @can_move(from, to) == half.can_move_in_two(from, to) }
  }
}

pub spec fn is_ladder(spans: [Span], state_count: Int) -> Bool {
  1 <= spans.size <= longest_level + 1
    and (every level, each in spans {
      each.length.micros() == 1 << level and each.stays.size == state_count
    })
    and every level in 1..spans.size { spans[level].doubles(spans[level - 1]) }
}

// Whether a length of time has no more bits than the ladder has levels.
pub spec fn can_fill(spans: [Span], length: Duration) -> Bool {
  spans.size <= longest_level + 1 and length.micros() < 1 << spans.size
}

pub spec fn is_square(rows: [List<Weight>], size: Int) -> Bool {
  rows.size == size and every row in rows { row.size == size }
}
