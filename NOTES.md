# Open questions about the spec
- **How fine is time?** Observations are dated, so times are Moments, which count whole microseconds. A history jumps at most once in a microsecond, with a chance of the rate times a microsecond. That differs from unbroken time by about that chance, which is a millionth for one jump a second. It also means that evidence which needs two jumps in one microsecond is impossible.
- **Which period does a history cover?** The spec doesn't say. It runs from the earliest observation to the latest, and an observation that says nothing extends it.
- **Where does a history start?** The spec gives no starting odds, so all states are equally likely until the earliest observation is weighed.
- **What is a range?** It's the middle 90% of the drawn histories, or another percentage that the caller chooses, together with the extremes and the median.
- **How large may the input be?** The spec gives no sizes, and none is refused. A model of 500 states takes about 40 seconds to make, even if it has few rates, and a sample with too many jumps runs out of memory. The alternatives are a method for sparse models, and ranges that don't keep their histories.
- **How unlikely may evidence be?** However unlikely, it's accepted and its histories keep rules 1 to 3. But rule 5 slips without a warning once a state has had to outlast more than 10^12 of its mean stays. At 10^15, a jump's 95th percentile is at 86% of the gap where it should be at 95%. The alternative is to refuse such evidence as too unlikely to weigh.
- **Are 18,000 years on each side of 1970 enough?** A Moment holds no more, so a date at that limit is refused. Geological time would need another type for dates.

# Rules that must always hold
1. A history only makes jumps that I permitted, each later than the one before.
2. A history is never in a state that one of my observations rules out.
3. A history's stays cover the whole period, without gaps or overlaps, so its times in the states add up to the period.
4. If my evidence is impossible, I'm told the first observation that no history can explain. Evidence that's only very unlikely is never called impossible, and I can always draw histories from evidence that's accepted.
5. Each history is drawn as often as my rates and observations make it likely.
6. The ranges of time and of visits describe the histories that I was given, at the percentage that I asked for.

# Other rules
- A model is refused if it has no states or lists one twice, or if a rate names an unknown state, jumps from a state to itself, repeats an earlier rate's jump, is negative or not finite, or has a `per` of 0 or less or of the longest Duration.
- Observations are refused if there are none, or if one is at the first or last Moment, names an unknown state, or gives a state two likelihoods or one that's negative or not finite.
- Observations can be given in any order. The first impossible one is the first by time, and by position among those at the same moment. A malformed observation is reported before an impossible one.
