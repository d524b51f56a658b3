# Notes

## Rules that must always hold
1. Each record is chosen with the probability that I gave it, with or without limits.
2. The chosen records, weighted by inverse probability, add up to my population's totals, apart from
   the rounding of at most one record per feature. By groups it's at most two per feature, however
   many groups there are.
3. A feature is only given up once no move of the undecided records keeps it and those before it. So
   it's never given up while a later, less important one is still kept. By groups, a move also keeps
   the exact expected size of each group with two or more undecided, and the population's features
   are given up after the groups' own.
4. The imbalance that I'm told is the imbalance of the sample that I got, and what I'm told of each
   group is true of that sample.
5. My sample has only my records, none of them twice, and every one whose probability is 1.
6. Numbers that make no sense are refused, and never turned into a sample.
7. A draw always ends. Once there are more records than features, twice the records take about twice
   the time, whether there's one group or one per record. The rounding never takes far longer than
   the rest of the draw. A refusal takes seconds at most for a million records, however many it
   lists.
8. Every group gets its share, which is the sum of its probabilities, rounded down or up. That's
   never given up.
9. Each group's own totals are reproduced, however small they are, apart from the rounding of at
   most one of its records per feature, plus one.
10. Whether my limits are accepted never depends on the random numbers. If they are, I get the same
    sample as without them, and it's within them. A limit is too tight just when it's under its
    feature's worst case by more than 1e-12 of that, even if every sample would meet it. If I make
    the records that the refusal lists certain and change nothing else, that limit is accepted. With
    any one of them left uncertain, it isn't.

A record's *swing* in a feature is its magnitude ÷ its probability. A feature's *worst case* is the
sum of the uncertain records' largest swings: one for the first feature, two for the second, and so
on, or twice as many by groups.

Rules 1 to 4 and 8 to 10 hold up to floating-point error. That includes an error of up to 1e-16 in a
probability, for each record in the population, or 1e-15 if my random numbers have just 15 digits.
Rule 1 needs at least that many.

## Other rules
- A later version needn't give the same sample for a seed.
- A feature that's too large counts as a fault of the record that takes its sum over 1e308, which
  decides whether it's refused before another record's fault.
- No label is asked for until every record and every limit has been accepted.
- A limit of −0 counts as 0. Infinity is a bad limit if it has no feature to match.
