// The week of a machine that was working at day 0 and broken at day 4, and samples of it.
import histories { History, Observation, Posterior, Sample }
import ./models { repairable }
import ./observations { day, saw }

pub fn week() -> List<Observation> { [saw("working", day(0)), saw("broken", day(4))] }

pub fn sample_of_week(count: Int, seed: Int) -> Sample {
  Sample(Posterior(repairable(), week()), count, seed)
}

pub fn positions_where(sample: Sample, passes: fn(History) -> Bool) -> List<Int> {
  positions = List.filled_by(sample.histories.size, position => position)
  positions.filter(position => passes(sample.histories[position]))
}
