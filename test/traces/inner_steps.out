Found 2 runaway episodes, behind 16 of 22 rule uses (72%).

Loop 1: theory:arith, B
  Pattern: B → theory:arith → B

  round  line  size  rule          triggered by
      1    70     2  B             (p c)
      1    73     3  theory:arith  (q (p c))
      2    80     4  B             (p (q (p c)))
      2    83     5  theory:arith  (q (p (q (p c))))
      …
      5   110    10  B             (p (q (p (q (p (q (p (q (p c)))))))))
      5   113    11  theory:arith  (q (p (q (p (q (p (q (p (q (p c))))))))))

   lines  branch  rounds  uses  side effects  discarded  repeats
  70-113       0       5    10             0          0        0

Loop 2: A
  Pattern: A → A

  round  line  size  rule  triggered by
      1    19     2  A     (f c)
      2    27     3  A     (f (f c))
      …
      6    59     7  A     (f (f (f (f (f (f c))))))

  lines  branch  rounds  uses  side effects  discarded  repeats
  19-59       0       6     6             0          0        0

Search
  1 branch: 1 still open, 0 with a conflict
  22 rule uses: 0 discarded, 0 repeating discarded work

Most used rules
  uses  runaway  discarded  repeats  rule
    11        5          0        0  theory:arith
     6        6          0        0  A
     5        5          0        0  B
