// Small worlds with every kind of evidence, crowded into so few microseconds that stretches overlap
// and dates tie. What's possible in them, and how likely, comes from listing every history.
import histories { Observation, Posterior, Sample }
import random { Rng }
import ../support/observations { at_some_time, entered, hint, throughout }
import ../support/odds { draw_many, expect_odds, path_of }
import ../support/rules { expect_sound, times_of }
import ../support/worlds { Path, World, moment, states }

const last_tick = 5

data Logbook { jumps: [[worlds.Strength; 3]; 3], observations: List<Observation> }

fn random_logbook(edit rng: Rng) -> Logbook {
  var logbook = Logbook { jumps: [[0; 3]; 3], observations: [] }
  for from in 0..3 {
    for to in 0..3 { logbook.jumps[from][to] = rng.below(3) }
  }

  for _ in 0..=rng.below(10) { logbook.observations.push(random_observation(edit rng)) }
  logbook
}

fn random_observation(edit rng: Rng) -> Observation {
  tick = rng.below(last_tick + 1)
  start = rng.below(last_tick)
  until = moment(start + 1 + rng.below(last_tick - start))
  most = states.filter(_ => rng.below(4) > 0)
  few = if rng.below(4) == 0 { most } else { [states[rng.below(3)]] }
  likelihoods = states.map(state => (state, F64(rng.below(4))))
  match rng.below(8) {
    0 => Observation { at: moment(tick), seen: :one_of(most) }
    1 => Observation { at: moment(tick), seen: :likelihoods(likelihoods) }
    2 | 3 => Observation { at: moment(start), seen: :throughout(most, until) }
    4 => Observation { at: until, seen: :entered(states[rng.below(3)]) }
    else => Observation { at: moment(start), seen: :at_some_time(few, until) }
  }
}

// The same model and period, with nothing observed.
fn Logbook.world(self) -> World {
  ticks = @observations.flat_map(times_of).map(at => at.micros()).sorted()
  World { jumps: @jumps, first: (ticks[0], :nothing), rest: [(ticks[ticks.size - 1], :nothing)] }
}

// How likely a path that starts at the tick `first` was to produce the whole of an observation.
fn likelihood(path: Path, first: Int, observation: Observation) -> F64 {
  at = observation.at.micros() - first
  now = states[path.states[at]]
  agrees = match observation.seen {
    :likelihoods(pairs) => return pairs.sum(pair => if pair.0 == now { pair.1 } else { 0.0 })
    :certainly(name) => now == name
    :one_of(names) => names.has(now)
    :nothing => true
    :entered(name) => now == name and states[path.states[at - 1]] != name
    :throughout(names, until) =>
      path.states[at..until.micros() - first].all(state => names.has(states[state]))
    :at_some_time(names, until) =>
      path.states[at..until.micros() - first].any(state => names.has(states[state]))
  }

  if agrees { 1.0 } else { 0.0 }
}

fn date(observation: Observation) -> Moment {
  if observation.seen is :at_some_time(_, until) { until } else { observation.at }
}

type Verdict = explained(List<Path>) | too_many_open(Int) | impossible(Int)

fn is_open(observation: Observation, at: Moment) -> Bool {
  observation.seen is :at_some_time(_, until) and observation.at <= at < until
}

fn Logbook.verdict(self) -> Verdict {
  for tick in 0..=last_tick {
    at = moment(tick)
    if @observations.count(each => is_open(each, at)) <= 3 { continue }
    index = @observations.find_where(each => is_open(each, at) and each.at == at)
    return :too_many_open(index else panic("there weren't too many a tick ago"))
  }

  world = @world()
  first = world.start()
  var paths = world.paths()
  for (_, index) in List.filled_by(@observations.size, i => (date(@observations[i]), i)).sorted() {
    for edit path in paths { path.weight *= likelihood(path, first, @observations[index]) }
    paths.retain(path => path.weight > 0.0)
    if paths.is_empty() { return :impossible(index) }
  }

  :explained(paths)
}

fn Logbook.expect_right(self, draws: Int, edit rng: Rng) {
  model = @world().model()
  match @verdict() {
    :impossible(index) => expect Posterior(model, @observations) fails :impossible(index)
    :too_many_open(index) => expect Posterior(model, @observations) fails :too_many_open(index)
    :explained(paths) => {
      posterior = Posterior(model, @observations)
      expect_sound(posterior.draw(edit rng), posterior)
      expect_odds(draw_many(posterior, draws, edit rng), paths)
    }
  }
}

test "any small logbook is refused or drawn from just as listing every history says" (seed: Int) {
  var rng = random.new(seed)
  random_logbook(edit rng).expect_right(500, edit rng)
}

test "the odds hold up over many draws, where legs differ only in which states they're about" {
  var rng = random.new(1)
  logbook = Logbook {
    jumps: [[0, 2, 1], [1, 0, 1], [2, 2, 0]],
    observations: each(
      [throughout(["a", "b"], moment(0), moment(3)), throughout(["b", "c"], moment(3), moment(6))],
      [
        at_some_time(["a"], moment(0), moment(4)),
        at_some_time(["b"], moment(0), moment(5)),
        at_some_time(["a", "c"], moment(2), moment(5)),
        throughout(["b", "c"], moment(3), moment(5)),
        entered("c", moment(5)),
      ],
    ),
  }

  logbook.expect_right(20_000, edit rng)
}

test "possible and impossible logbooks are both common, and each gets the right verdict" {
  var rng = random.new(1), possible = 0
  for _ in 0..500 {
    logbook = random_logbook(edit rng)
    logbook.expect_right(5, edit rng)
    if logbook.verdict() is :explained(_) { possible += 1 }
  }

  expect 125 <= possible <= 375
}

// Revises a sample of all but the last observation by that one. Returns none if it's refused.
fn Logbook.expect_revises(self, sample: Sample, seed: Int) -> Sample? {
  note = @observations[@observations.size - 1]
  verdict = @verdict()
  if verdict is :impossible(index) { expect sample.revise(note, seed) fails :impossible(index) }
  if verdict is :too_many_open(index) {
    expect sample.revise(note, seed) fails :too_many_open(index)
  }

  :explained(paths) = verdict else return none
  revision = sample.revise(note, seed)
  expect revision.sample.histories.size == sample.histories.size
  expect_odds(revision.sample.histories, paths)
  if not revision.replaced.is_empty() {
    expect_odds(revision.replaced.map(position => revision.sample.histories[position]), paths)
  }

  // Keeping a history with any higher chance than this would skew the odds.
  (first, last) = (@world().start(), @world().end())
  highest = paths.map(path => likelihood(path, first, note)).max() else panic("there are some")
  replaced = Set.of(revision.replaced)
  for position, history in sample.histories {
    path = Path { states: path_of(history, 1us), weight: 1.0 }
    is_whole = history.start() == moment(first) and history.end() == moment(last)
    chance = if is_whole { likelihood(path, first, note) / highest } else { 0.0 }
    if replaced.has(position) {
      expect chance < 1.0
    } else {
      expect chance > 0.0 and revision.sample.histories[position] == history
    }
  }

  revision.sample
}

// Draws a sample from the first few observations, and adds the others one at a time. Every step has
// the same seed, which is the hardest case for the odds.
fn Logbook.expect_revisions(self, known: Int, count: Int, seed: Int) {
  var sample = Sample(Posterior(@world().model(), copy @observations[..known]), count, seed)
  for size in known + 1..=@observations.size {
    longer = Logbook { ..self, observations: copy @observations[..size] }
    sample = longer.expect_revises(sample, seed) else return
  }
}

test "any small logbook is revised, note by note, just as listing every history says" (seed: Int) {
  var rng = random.new(seed)
  logbook = random_logbook(edit rng)
  opening = Observation { at: moment(rng.below(2)), seen: :nothing }
  closing = Observation { at: moment(last_tick - rng.below(2)), seen: :nothing }
  Logbook { ..logbook, observations: [opening, closing] + logbook.observations }.expect_revisions(
    2,
    300,
    seed,
  )
}

test "a late hint keeps all that it can, whichever states a small logbook leaves possible" {
  var rng = random.new(1)
  for seed in 0..300 {
    logbook = random_logbook(edit rng)
    if logbook.verdict() is not :explained(_) { continue }
    var odds = [1.0, 3.0, 9.0]
    rng.shuffle(edit odds)
    tick = rng.between(logbook.world().start(), logbook.world().end())
    note = hint(states, odds, moment(tick))
    Logbook { ..logbook, observations: logbook.observations + [note] }.expect_revisions(
      logbook.observations.size,
      50,
      seed,
    )
  }
}

test "the odds hold up over many histories, through revisions that all reuse the sample's seed" {
  Logbook {
    jumps: [[0, 2, 1], [1, 0, 1], [2, 2, 0]],
    observations: [
      hint(states, [1.0, 1.0, 1.0], moment(0)),
      hint(states, [1.0, 1.0, 1.0], moment(3)),
      hint(states, [1.0, 2.0, 4.0], moment(3)),
      hint(states, [1.0, 2.0, 4.0], moment(3)),
      at_some_time(["a"], moment(0), moment(3)),
      throughout(["a", "c"], moment(1), moment(3)),
      hint(states, [1.0, 9.0, 2.0], moment(1)),
      entered("c", moment(2)),
    ],
  }.expect_revisions(2, 20_000, 1)
}
