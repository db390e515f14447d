// Revises a sample by a late observation.
part of sample

// The positions that have new histories are in rising order.
pub data Revision { sample: Sample, replaced: List<Int> }

// Adds an observation to the end of this sample's list, and keeps the histories that it can. The
// others are replaced by ones that are drawn from all the evidence.
pub fn Sample.revise(self, note: Observation, seed: Int) -> Revision fails EvidenceError {
  spec model = @inputs.model
  spec observations = @inputs.observations + [note]

  // A history that isn't reported as replaced is the one that was there before.
  claim if succeeds {
    result.sample.histories.size == @histories.size and every position, history in @histories {
      result.replaced.has(position) or identical(result.sample.histories[position], history)
    }
  }

  claim if succeeds { are_rising_below(result.replaced, @histories.size) }

  // A history that doesn't fit is replaced, and only likelihoods replace one that does.
  claim if succeeds {
    every position, history in @histories {
      is_right_to_keep(not result.replaced.has(position), history, note)
    }
  }

  // By the claim of its type, each of the new sample's histories explains the longer list.
  claim if succeeds {
    identical(result.sample.inputs.model, model)
      and identical(result.sample.inputs.observations, observations)
  }

  // It's refused as a Posterior of the longer list is.
  claim (succeeds or fails :impossible(_))
    == observation.are_well_formed(observations, model.states)
  claim if fails :impossible(index) {
    filter.is_inexplicable(model, observations, index)
      and filter.are_explicable_before(model, observations, index)
  }

  claim if fails fault { fault.is_true_of(observations, model.states) }
  claim never panics except ["deep recursion"]
  claim terminates

  index = @inputs.observations.size
  posterior = Posterior(copy @inputs.model, copy @inputs.observations + [note])
  highest = posterior.highest_likelihood(index)
  own_seed = next_seed(@seed, seed)

  var histories = List<History>(), replaced = List<Int>()
  for position, history in @histories {
    invariant histories.size == position and are_rising_below(replaced, position)

    // Kept or new, each explains the longer list, as the revised sample's type claims.
    invariant every each in histories { posterior.is_explained_by(each) }

    // The claims above hold for the positions that are done.
    invariant every earlier in 0..position {
      (replaced.has(earlier) or identical(histories[earlier], @histories[earlier]))
        and is_right_to_keep(not replaced.has(earlier), @histories[earlier], note)
    }

    var rng = random.stream(own_seed, position)
    if is_kept(edit rng, history, note, highest) {
      histories.push(history)
    } else {
      histories.push(posterior.draw(edit rng))
      replaced.push(position)
    }
  }

  Revision { sample: Sample { inputs: posterior.inputs, seed: own_seed, histories }, replaced }
}

// The seed of a revision's random numbers, which the revised sample then keeps as its own. The
// independence of samples rests on this, and tests/independence.tests checks it.
//
// The caller's seed may have been used already, for this sample or for another. So it's mixed with
// a number from the sample's own seed, and the result depends on every seed in the sample's past.
// That number comes from stream -1, since each position has drawn from the stream of its own
// number.
fn next_seed(sample_seed: Int, given_seed: Int) -> Int {
  var spare = random.stream(sample_seed, -1)
  Int.wrap(spare.next()) ^ given_seed
}

// The histories that are kept have the right odds only if each one's chance is in proportion to its
// likelihood. The most are kept if that chance is 1 for the highest.
fn is_kept(edit rng: Rng, history: History, note: Observation, highest: Weight) -> Bool {
  proved require note.is_well_formed(history.states)
  claim is_right_to_keep(result, history, note)
  claim never panics

  if not history.fits(note) { return false }
  if note.seen is not :likelihoods(_) { return true }

  state = history.state_at(note.at) else panic("it fits, so it covers that time")
  note.seen.likelihood(state).share_of(highest).happens(edit rng)
}

// These are the terms of the claims.

spec fn is_right_to_keep(kept: Bool, history: History, note: Observation) -> Bool {
  fits = history.takes_in(note) and history.agrees_with(note)
  if kept { fits } else { not fits or note.seen is :likelihoods(_) }
}

spec fn are_rising_below(positions: [Int], limit: Int) -> Bool {
  (every position in positions { 0 <= position < limit })
    and every i in 1..positions.size { positions[i - 1] < positions[i] }
}
