# Open questions about the spec
- **May a fresh sample's histories change, for a few rare pairs of seeds?** Two seeds that differ by exactly 8,709,371,129,873,690,708 draw the same histories, one position apart, and so on for small multiples of that, modulo 2^64. That breaks rule 9, but mending it would change what seeds give today, which the ticket forbids. Seeds that are counted or picked at random don't meet it, but multiples of 0x9E3779B97F4A7C15 do. A revision's new histories aren't affected.

# Rules that must always hold
1. A history only makes jumps that I permitted, each later than the one before.
2. A history is never in a state that one of my observations rules out. It keeps to each "throughout", has the visit that each "at some time" calls for, and makes each entry's jump at exactly its moment.
3. A history's stays cover the whole period, without gaps or overlaps, so its times in the states add up to the period.
4. With any mix of evidence, I'm told the first observation that no history can explain. Possible evidence is never called impossible, however unlikely it is, and I can always draw histories from evidence that's accepted.
5. Each history is drawn as often as my rates and all my evidence make it likely, short of the absurdly unlikely evidence that README.md warns of.
6. The ranges of time and of visits describe the histories that I was given, at the percentage that I asked for.
7. After a revision, any history whose position isn't reported as replaced is exactly the one that I had there before. The rules above hold for a revised sample too, with the new observation as part of my evidence.
8. A program that adds the package as README.md says can be released, whichever calls it makes.
9. Samples drawn with different seeds stay independent of each other, however I revise them.
10. The order of my observations doesn't change the odds, and hardly changes the cost.

# Other rules
- Time is whole microseconds. A history jumps at most once in each, with a chance of the rate times a microsecond.
- The period runs from the earliest time that any observation gives to the latest. That counts both ends of a stretch, and the microsecond before an entry. All states are equally likely at its start, until the evidence is weighed.
- A stretch includes its start but not its end. Stretches may overlap, and have other observations inside them.
- An "at some time" is satisfied by being in one of its states at its start, and one visit can satisfy several. An entry needs a jump from another state, which a history's first stay isn't.
- A range is the middle 90% of the drawn histories, or another percentage that the caller chooses, together with the extremes and the median.
- No input is refused for its size, or for being unlikely. Dates are Moments, which reach about 18,000 years on each side of 1970.
- A model is refused if it has no states or lists one twice, or if a rate names an unknown state, jumps from a state to itself, repeats an earlier rate's jump, is negative or not finite, or has a `per` of 0 or less or of the longest Duration.
- Observations are malformed if there are none, or if one reaches the first or last Moment, names an unknown state, gives a state two likelihoods or one that's negative or not finite, or has an end that isn't later than its start. An entry one microsecond after the first Moment reaches it. The first such in the list is named. An empty list of states is well formed, but impossible.
- If none has those faults, an "at some time" is malformed if it starts while three others are open. The first such is named, by start and then by position, so of four that start together, it's the first.
- Observations can be given in any order, and a malformed one is reported before an impossible one. The first impossible one is the first that no history can explain together with all those before it, taking each one whole. They're ordered by date and then by position, where a "throughout" is dated at its start, an "at some time" at its end, and an entry at its moment.
- A fresh sample has the same histories from a seed as in earlier versions, unless "at some time" notes overlap.
- A revision adds one observation at the end of a sample's list, and is refused just as that longer list would be. Otherwise it gives a sample of the same size, and the positions that were replaced, in rising order. The original is left as it was.
- A revision keeps each history that covers the new observation's times and agrees with it. For likelihoods, it keeps such a history with a chance of its state's likelihood over the highest, among the states that all the evidence leaves possible at that moment. The other positions are plain draws from all the evidence. So a note that lengthens the period replaces every history.
- The same sample, observation and seed give the same revision. Any seed will do, even one that drew the sample or revised it before. Samples that were drawn or revised with different seeds get independent new histories, whichever seed revises them now.
