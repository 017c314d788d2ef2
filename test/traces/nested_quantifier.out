Found 1 runaway episode, behind 5 of 7 rule uses (71%).

Loop 1: k!7@22
  Pattern: k!7@22 → k!7@22

  round  line  size  rule    triggered by
      1    26     2  k!7@22  (f x)
      2    38     4  k!7@22  (f (g x c))
      …
      5    74    16  k!7@22  (f (g (g (g (g x c) (next c)) (next (next c))) (next (next (next c)))))

  lines  branch  rounds  uses  side effects  discarded  repeats
  26-74       0       5     5             0          0        0

Search
  1 branch: 1 still open, 0 with a conflict
  7 rule uses: 0 discarded, 0 repeating discarded work

Most used rules
  uses  runaway  discarded  repeats  rule
     5        5          0        0  k!7@22
     1        0          0        0  k!7@11
     1        0          0        0  k!9
