No runaway episodes: no chain was found to repeat and grow for 5 rounds.

Search
  3 branches: 2 still open, 0 with a conflict
  12 rule uses: 4 discarded, 4 repeating discarded work

Most used rules
  uses  runaway  discarded  repeats  rule
    12        0          4        4  A

Work repeated after being discarded
  repeats  first line  rule  triggered by
        1          14  A     (f c)
        1          19  A     (f (f c))
        1          24  A     (f (f (f c)))
        1          29  A     (f (f (f (f c))))
