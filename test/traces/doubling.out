Found 1 runaway episode, behind 62 of 62 rule uses (100%).

Loop 1: double
  Pattern: double → double

  round  line    size  rule    triggered by
      1    13       3  double  (f c c)
      2    18       7  double  (f (f c c) (f c c))
      …
     62   318  >10^18  double  (f (f (f (f (f (f (f (f (f (f (f (f (f (f (f (f (f (f (f (f (f (f (f (f …

   lines  branch  rounds  uses  side effects  discarded  repeats
  13-318       0      62    62             0          0        0

Search
  1 branch: 1 still open, 0 with a conflict
  62 rule uses: 0 discarded, 0 repeating discarded work

Most used rules
  uses  runaway  discarded  repeats  rule
    62       62          0        0  double
