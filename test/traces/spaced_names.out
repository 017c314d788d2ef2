No runaway episodes: no chain was found to repeat and grow for 5 rounds.

Search
  1 branch: 1 still open, 0 with a conflict
  5 rule uses: 0 discarded, 0 repeating discarded work

Most used rules
  uses  runaway  discarded  repeats  rule
     1        0          0        0  a b
     1        0          0        0  a  b
     1        0          0        0  a   b
     1        0          0        0  a    b
     1        0          0        0  a     b
