Found 3 runaway episodes, behind 10 of 10 rule uses (100%).

Loop 1: walk
  Pattern: walk → walk

  round  line  size  rule  triggered by
      1    66     2  walk  (f c)
      2    71     3  walk  (f (next c))
      …
      4    82     5  walk  (f (next (next (next c))))

  lines  branch  rounds  uses  side effects  discarded  repeats
  66-82       2       4     4             0          0        3
  … and 1 more episode

… and 1 more loop

Search
  3 branches: 2 still open, 1 with a conflict
  10 rule uses: 3 discarded, 3 repeating discarded work

Most used rules
  uses  runaway  discarded  repeats  rule
     7        7          3        3  walk
  … and 1 more rule

Work repeated after being discarded
  repeats  first line  rule  triggered by
        1          45  walk  (f c)
  … and 2 more repeated uses
