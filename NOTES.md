# Notes

## Open questions
None.

## Rules that must always hold
1. Each record is chosen with the probability that I gave it. That's so of the samples that I get
   within limits too, so whether a draw fails for a limit never depends on the random numbers.
2. The chosen records, weighted by inverse probability, add up to my population's totals, apart from
   the rounding of at most one record per feature. By groups it's at most two per feature, however
   many groups there are.
3. A feature is never given up while a less important one is still kept, or before it has to be,
   with or without groups. The first feature is the most important. By groups, the population's
   features are given up after the groups' own.
4. The imbalance that I'm told is the imbalance of the sample that I got, and what I'm told of each
   group is true of that sample.
5. My sample has only my records, none of them twice, and every one whose probability is 1.
6. Numbers that make no sense are refused, and never turned into a sample.
7. A draw always ends. Once there are more records than features, twice the records take about twice
   the time, whether there's one group or one per record. The rounding never takes far longer than
   the rest of the draw.
8. Every group gets its share, which is the sum of its probabilities, rounded down or up. That's
   never given up.
9. Each group's own totals are reproduced, however small they are, apart from the rounding of at
   most one of its records per feature, plus one.
10. A sample that I'm given is never further off than my limits.
11. If all my limits are generous, I get the same sample as without them, from the same random
    numbers. A generous limit is at least the sum of the uncertain records' largest magnitudes ÷
    probabilities: one for the first feature, two for the second, and so on, or twice as many by
    groups. A limit that's less than generous always fails, even if every sample would meet it. It
    may only fall short by 1e-12 of that sum.
12. If I make the records that a refusal lists certain and change nothing else, that limit is
    accepted. With any one of them left uncertain, it isn't.
13. A refusal takes seconds at most for a million records, however many it lists.

Rules 1 to 4 and 8 to 10 hold up to floating-point error. That includes an error of up to 1e-16 in a
probability, for each record in the population, or 1e-15 if my random numbers have just 15 digits.
Rule 1 needs at least that many. Coarser numbers aren't refused, since a draw can't tell.

## Other rules
- The whole sample's size is only fixed on request, by making the probability the first feature.
- A feature has to be given up once no move of the undecided records keeps it and those before it.
  By groups, a move also keeps the exact expected size of each group with two or more undecided.
- A later version needn't give the same sample for a seed.
- Records and groups are visited in a random order, so neither a list's order nor the labels'
  spelling has any effect on which samples are likely.
- If several records are bad, the refusal is about the first of them in the whole list. A feature
  that's too large counts as a fault of the record that takes its sum over the limit.
- A refused population uses none of the caller's random numbers, and nor does a certain record.
- No label is asked for until every record and every limit has been accepted.
- A bad limit is refused before one that's too tight, wherever they stand in the list.
- A limit of −0 counts as 0. Infinity is a bad limit if it has no feature to match. With no records,
  a limit that's negative or not a number is still refused.
