// What can happen during a leg. It's the model, without the jumps that the leg rules out.
import ./engine/span { Span }
import ./engine/weight { Weight }
import ./leg { Leg }
import ./model { Model }

pub type Stage { pub readonly leg: Leg, pub readonly spans: Frozen<List<Span>> }

// A stage where no stretch has a say, so the model's own spans serve.
pub fn Stage.plain(model: Model, leg: Leg) -> Stage { Stage { leg, spans: model.spans } }

pub fn Stage.new(model: Model, leg: Leg, edit ladders: Ladders) -> Stage {
  if leg.may_enter.all(is_allowed => is_allowed) { return Stage.plain(model, leg) }
  Stage { leg, spans: ladders.get(model, leg.may_enter, leg.length()) }
}

// The ladders that have been made for one period. Each takes as long to make as a model does, and a
// logbook tends to need the same few again and again.
pub type Ladders { period: Duration, made: Map<Shape, Frozen<List<Span>>> = Map() }

// All that a ladder depends on, besides the model.
data Shape { may_enter: List<Bool>, longest: Duration }

pub fn Ladders.new(period: Duration) -> Ladders { Ladders { period } }

fn Ladders.get(edit self, model: Model, may_enter: [Bool], length: Duration) -> Frozen<List<Span>> {
  // Every stretch ends with a leg of one microsecond, which needs no doubling. Longer legs share a
  // ladder, whatever their lengths.
  shape = Shape { may_enter, longest: if length == 1us { length } else { @period } }
  @made.get_or_insert_by(shape, () => Frozen.of(shape.ladder(model)))
}

// The chance of a jump that's ruled out is dropped, and not shared out among the others. That's
// what keeps the odds of the remaining histories relative to each other.
fn Shape.ladder(self, model: Model) -> List<Span> {
  tick = model.spans[0]
  jumps = tick.moves.map(row => List.filled_by(row.size, to => {
    if @may_enter[to] { row[to] } else { Weight.zero }
  }))

  span.ladder(tick.stays, jumps, @longest)
}
