# Notes

## Open questions
- The spec doesn't say how a caller ranks the features. Here the first one listed is the most
  important, and the last is relaxed first.
- The spec doesn't promise a fixed sample size. A caller gets one by listing the probability as the
  first feature. It isn't added for them, since that could round one more record than they have
  features.
- Rule 1 says "however small", but one random number can't express a chance under about 1e-16, so
  such a step is never taken. Over n records that can shift a probability by up to n·1e-16. Here
  that counts as floating-point error. Honouring it would mean sometimes taking more than two
  numbers per record.
- The spec doesn't say that a seed has to give the same sample in a later version of the package,
  and here it needn't. An auditor who has to repeat a draw should keep the version with the seed.

## Rules that must always hold
1. Each record is chosen with the probability that I gave it, however small that is.
2. The chosen records, weighted by inverse probability, add up to my population's totals, apart from
   the rounding of at most one record per feature.
3. A feature is never given up while a less important one is still kept.
4. The imbalance that I'm told is the imbalance of the sample that I got.
5. My sample has only my records, none of them twice, and every one whose probability is 1.
6. Numbers that make no sense are refused, and never turned into a sample.
7. A draw always ends. Once there are more records than features, twice the records take about twice
   the time. The rounding never takes far longer than the rest of the draw.

Rules 1 to 4 hold up to floating-point error.

## Other rules
- Records are visited in a random order, so a list's order has no effect on which samples are likely.
- If several records are bad, the refusal is about the first of them. A feature that's too large
  counts as a fault of the record that takes its sum over the limit.
- A refused population uses none of the caller's random numbers, and nor does a certain record.
