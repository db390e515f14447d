// Probabilities and likelihoods that can't underflow.
//
// Lasting for a thousand mean lifetimes has a probability that an F64 rounds to 0, and it would
// then be mistaken for impossible. So a weight is kept as its logarithm, and 0 is a case of its
// own, which no rounding can lead to.
import random { Rng }

pub type Weight = zero | log(F64)

// A term that's this much smaller than another, as a logarithm, is lost when they're added.
const negligible = -40.0

pub fn Weight.of(number: F64) -> Weight {
  if number > 0.0 { :log(number.ln()) } else { :zero }
}

pub fn Weight.is_possible(self) -> Bool { self is :log(_) }

pub fn Weight.times(self, other: Weight) -> Weight {
  if self is :log(a) and other is :log(b) { :log(a + b) } else { :zero }
}

pub fn Weight.share_of(self, sum: Weight) -> Weight {
  if self is :log(a) and sum is :log(b) { :log(a - b) } else { :zero }
}

// Returns true with this weight as its chance.
pub fn Weight.happens(self, edit rng: Rng) -> Bool { self is :log(log) and rng.chance(log.exp()) }

// Adds up the weights of the options from 0 to count - 1.
pub fn total(count: Int, weight_of: fn(Int) -> Weight) -> Weight {
  claim result.is_possible() == any option in 0..count { weight_of(option).is_possible() }

  // The sum is kept as a multiple of the largest term so far.
  var largest: F64? = none, multiple = 1.0
  for option in 0..count {
    invariant (largest is not none) == any earlier in 0..option { weight_of(earlier).is_possible() }

    :log(term) = weight_of(option) else continue
    match largest {
      none => largest = term
      some(scale) if term > scale => {
        multiple = multiple * (scale - term).exp() + 1.0
        largest = term
      }
      some(scale) => if term - scale > negligible { multiple += (term - scale).exp() }
    }
  }

  if largest is some(scale) { :log(scale + multiple.ln()) } else { :zero }
}

// The largest weight of the options from 0 to count - 1.
pub fn largest(count: Int, weight_of: fn(Int) -> Weight) -> Weight {
  if likeliest(count, weight_of) is some(option) { weight_of(option) } else { :zero }
}

// Picks one of the options from 0 to count - 1, each as often as its share of `sum`, which is their
// total. It only looks at the options up to the one that it picks, so put the likeliest first.
pub fn pick(edit rng: Rng, count: Int, sum: Weight, weight_of: fn(Int) -> Weight) -> Int {
  claim 0 <= result < count and weight_of(result).is_possible()

  :log(scale) = sum else panic("there's no option to pick")
  var left = rng.float()
  for option in 0..count {
    :log(term) = weight_of(option) else continue
    left -= (term - scale).exp()
    if left < 0.0 { return option }
  }

  // Rounding left the shares short of 1. What's over goes to the option that it distorts least.
  likeliest(count, weight_of) else panic("the sum is possible, so one of its options is")
}

fn likeliest(count: Int, weight_of: fn(Int) -> Weight) -> Int? {
  claim if result is some(option) { 0 <= option < count and weight_of(option).is_possible() }

  var best: Int? = none, largest = 0.0
  for option in 0..count {
    invariant (best is not none) == any earlier in 0..option { weight_of(earlier).is_possible() }

    if weight_of(option) is :log(term) and (best is none or term > largest) {
      (best, largest) = (option, term)
    }
  }

  best
}
