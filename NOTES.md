# Rules that must always hold
1. A history only makes jumps that I permitted, each later than the one before.
2. A history is never in a state that one of my observations rules out. It keeps to each "throughout", has the visit that each "at some time" calls for, and makes each entry's jump at exactly its moment.
3. A history's stays cover the whole period, without gaps or overlaps, so its times in the states add up to the period.
4. With any mix of evidence, I'm told the first observation that no history can explain. Possible evidence is never called impossible, however unlikely it is, and I can always draw histories from evidence that's accepted.
5. Each history is drawn as often as my rates and all my evidence make it likely, short of the absurdly unlikely evidence that README.md warns of.
6. The ranges of time and of visits describe the histories that I was given, at the percentage that I asked for.
7. After a revision, any history whose position isn't reported as replaced is exactly the one that I had there before. The rules above hold for a revised sample too, with the new observation as part of my evidence.
8. A program that adds the package as README.md says can be released, whichever calls it makes.
9. Samples drawn with different seeds stay independent of each other, however I revise them. The exception is the rare pairs of seeds that README.md gives as a limit: two that differ by a small multiple of 8,709,371,129,873,690,708, modulo 2^64, draw the same histories at other positions.
10. The order of my observations doesn't change the odds, and hardly changes the cost.

# Other rules
- In each microsecond, the chance of a jump is its rate times a microsecond.
- Stretches may overlap, and have other observations inside them.
- A model is malformed if it has no states or lists one twice, or if a rate names an unknown state, jumps from a state to itself, repeats an earlier rate's jump, is negative or not finite, or has a `per` of 0 or less or of the longest Duration.
- Observations are malformed if there are none, or if one reaches the first or last Moment, names an unknown state, gives a state two likelihoods or one that's negative or not finite, or has an end that isn't later than its start. An entry one microsecond after the first Moment reaches it. An "at some time" is also malformed if it starts while three others are open. An empty list of states is well formed, but impossible.
- A refusal names the first observation in the list that has a fault of its own. Failing that, it names the first "at some time" that starts while three others are open, by start and then by position, so of four that start together, it's the first. Only then is evidence called impossible.
