// Makes the ladder of spans for each leg, and shares one among the legs that are alike.
import ./engine/span { Span }
import ./engine/weight { Weight }
import ./model { Model }

// The ladders that have been made for one period. Each takes as long to make as a model does, and a
// logbook tends to need the same few again and again.
pub type Ladders { pub readonly period: Duration, made: Map<Shape, Frozen<List<Span>>> = Map() }
  claim every shape, spans in @made { follows_links(spans, shape.links, shape.longest) }

// All that a ladder depends on besides the model, which is the state of each situation, and which
// of them lead to which.
data Shape { states: List<Int>, links: List<List<Bool>>, longest: Duration }

pub fn Ladders.new(period: Duration) -> Ladders {
  claim result.period == period

  Ladders { period }
}

// The ladder for some situations, given the state of each and which of them lead to which.
pub fn Ladders.get(
  edit self,
  model: Model,
  take states: List<Int>,
  take links: List<List<Bool>>,
  length: Duration,
) -> Frozen<List<Span>> {
  proved require length <= @period and are_jumps_of(model, states, links)
  claim @period == old @period
  claim follows_links(result, old links, length)

  // Every stretch or entry ends with a leg of one microsecond, which needs no doubling. Longer legs
  // share a ladder, whatever their lengths.
  shape = Shape { states, links, longest: if length == 1us { length } else { @period } }
  if shape.is_whole(model) { return model.spans }
  @made.get_or_insert_by(shape, () => Frozen.of(shape.ladder(model)))
}

// Whether it's the model itself, as it is between stretches.
fn Shape.is_whole(self, model: Model) -> Bool {
  @states == List.filled_by(model.states.size, state => state)
    and @links == model.spans[0].moves.map(row => row.map(chance => chance.is_possible()))
}

fn Shape.ladder(self, model: Model) -> List<Span> {
  proved require are_jumps_of(model, @states, @links)
  claim follows_links(result, @links, @longest)
  claim never panics

  tick = model.spans[0]
  stays = @states.map(state => tick.stays[state])
  jumps = List.filled_by(
    @states.size,
    from => chances_along_links(tick.moves[@states[from]], @states, @links[from]),
  )
  span.ladder(stays, jumps, @longest)
}

// The chance of a jump that's ruled out is dropped, and not shared out among the others. That's
// what keeps the odds of the remaining histories relative to each other.
fn chances_along_links(moves: [Weight], states: [Int], links: [Bool]) -> List<Weight> {
  require links.size == states.size
  proved require every state in states { 0 <= state < moves.size }
  claim result.size == states.size and every to, chance in result {
    chance.is_possible() == (links[to] and moves[states[to]].is_possible())
  }

  claim never panics

  List.filled_by(states.size, to => if links[to] { moves[states[to]] } else { Weight.zero })
}

// These are the terms of the claims.

pub spec fn are_jumps_of(model: Model, states: [Int], links: [List<Bool>]) -> Bool {
  (every state in states { 0 <= state < model.states.size })
    and links.size == states.size
    and every from, row in links {
      row.size == states.size and every to, is_linked in row {
        if is_linked { model.spans[0].can_move(states[from], states[to]) }
      }
    }
}

pub spec fn follows_links(spans: [Span], links: [List<Bool>], length: Duration) -> Bool {
  span.is_ladder(spans, links.size) and span.can_fill(spans, length) and every from, row in links {
    every to, is_linked in row { spans[0].can_move(from, to) == is_linked }
  }
}
