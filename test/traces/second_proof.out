From line 100: 10 earlier rule uses left out.

Found 1 runaway episode, behind 5 of 7 rule uses (71%).

Loop 1: valid_parent
  Pattern: valid_parent → valid_parent

  round  line  size  rule          triggered by
      1   126     2  valid_parent  (valid node)
      2   133     3  valid_parent  (valid (parent node))
      …
      5   154     6  valid_parent  (valid (parent (parent (parent (parent node)))))

    lines  branch  rounds  uses  side effects  discarded  repeats
  126-154       2       5     5             0          0        0

Search
  3 branches: 2 still open, 1 with a conflict
  7 rule uses: 0 discarded, 0 repeating discarded work

Most used rules
  uses  runaway  discarded  repeats  rule
     5        5          0        0  valid_parent
     2        0          0        0  key_positive
