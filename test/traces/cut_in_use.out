Found 1 runaway episode, behind 5 of 5 rule uses (100%).

Loop 1: walk
  Pattern: walk → walk

  round  line  size  rule  triggered by
      1    19     2  walk  (f c)
      2    26     3  walk  (f (next c))
      …
      5    47     6  walk  (f (next (next (next (next c)))))

  lines  branch  rounds  uses  side effects  discarded  repeats
  19-47       1       5     5             0          0        0

Search
  2 branches: 2 still open, 0 with a conflict
  5 rule uses: 0 discarded, 0 repeating discarded work

Most used rules
  uses  runaway  discarded  repeats  rule
     5        5          0        0  walk
