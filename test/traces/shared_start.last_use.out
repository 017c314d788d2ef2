From line 108: 18 earlier rule uses left out.

Found 1 runaway episode, behind 1 of 1 rule use (100%).

Loop 1: A, C
  Pattern: A → C → A

  round  line  size  rule  triggered by
      1    15     2  A     (f c)
      1    68     3  C     (g (f c))
      2    73     4  A     (f (g (f c)))
      2    78     5  C     (g (f (g (f c))))
      …
      5   103    10  A     (f (g (f (g (f (g (f (g (f c)))))))))
      5   108    11  C     (g (f (g (f (g (f (g (f (g (f c))))))))))

   lines  branch  rounds  uses  side effects  discarded  repeats
  15-108       0       5     1             0          0        0

Search
  3 branches: 2 still open, 0 with a conflict
  1 rule use: 0 discarded, 0 repeating discarded work

Most used rules
  uses  runaway  discarded  repeats  rule
     1        1          0        0  C
