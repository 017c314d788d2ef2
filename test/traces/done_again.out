From line 24: 1 earlier rule use left out.

Found 2 runaway episodes, behind 7 of 7 rule uses (100%).

Loop 1: valid_parent
  Pattern: valid_parent → valid_parent

  round  line  size  rule          triggered by
      1    57     2  valid_parent  (valid node)
      2    62     3  valid_parent  (valid (parent node))
      …
      4    74     5  valid_parent  (valid (parent (parent (parent node))))

  lines  branch  rounds  uses  side effects  discarded  repeats
  57-74       4       4     4             0          0        3
  33-47       3       3     3             0          3        0

Search
  5 branches: 3 still open, 2 with a conflict
  7 rule uses: 3 discarded, 3 repeating discarded work

Most used rules
  uses  runaway  discarded  repeats  rule
     7        7          3        3  valid_parent

Work repeated after being discarded
  repeats  first line  rule          triggered by
        1          33  valid_parent  (valid node)
        1          40  valid_parent  (valid (parent node))
        1          47  valid_parent  (valid (parent (parent node)))
