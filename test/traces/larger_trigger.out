Found 1 runaway episode, behind 6 of 6 rule uses (100%).

Loop 1: step
  Pattern: step → step

  round  line  size  rule  triggered by
      1    26     4  step  (valid x (top z))
      2    36     5  step  (valid (next x) (top z))
      …
      6    72     9  step  (valid (next (next (next (next (next x))))) (top z))

  lines  branch  rounds  uses  side effects  discarded  repeats
  26-72       0       6     6             0          0        0

Search
  1 branch: 1 still open, 0 with a conflict
  6 rule uses: 0 discarded, 0 repeating discarded work

Most used rules
  uses  runaway  discarded  repeats  rule
     6        6          0        0  step
