From line 54: 5 earlier rule uses left out.

No runaway episodes: no chain was found to repeat and grow for 5 rounds.

Search
  3 branches: 2 still open, 1 with a conflict
  2 rule uses: 0 discarded, 0 repeating discarded work

Most used rules
  uses  runaway  discarded  repeats  rule
     2        0          0        0  key_positive
