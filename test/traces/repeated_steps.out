No runaway episodes: no chain was found to repeat and grow for 5 rounds.

Search
  3 branches: 2 still open, 1 with a conflict
  8 rule uses: 4 discarded, 2 repeating discarded work

Most used rules
  uses  runaway  discarded  repeats  rule
     4        0          2        1  theory:array
     2        0          1        0  theory:arith
     2        0          1        1  A

Work repeated after being discarded
  repeats  first line  rule          triggered by
        1          23  theory:array  (select a i)
        1          32  A             (select a j)
