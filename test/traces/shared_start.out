From line 65: 10 earlier rule uses left out.

Found 1 runaway episode, behind 9 of 9 rule uses (100%).

Loop 1: A, C
  Pattern: A → C → A

  round  line  size  rule  triggered by
      1    15     2  A     (f c)
      1    68     3  C     (g (f c))
      2    73     4  A     (f (g (f c)))
      2    78     5  C     (g (f (g (f c))))
      …
      5   103    10  A     (f (g (f (g (f (g (f (g (f c)))))))))
      5   108    11  C     (g (f (g (f (g (f (g (f (g (f c))))))))))

   lines  branch  rounds  uses  side effects  discarded  repeats
  15-108       0       5     9             0          0        4

Search
  3 branches: 2 still open, 0 with a conflict
  9 rule uses: 0 discarded, 4 repeating discarded work

Most used rules
  uses  runaway  discarded  repeats  rule
     5        5          0        0  C
     4        4          0        4  A

Work repeated after being discarded
  repeats  first line  rule  triggered by
        1          26  A     (f (g (f c)))
        1          36  A     (f (g (f (g (f c)))))
        1          46  A     (f (g (f (g (f (g (f c)))))))
        1          56  A     (f (g (f (g (f (g (f (g (f c)))))))))
