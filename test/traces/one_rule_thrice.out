Found 1 runaway episode, behind 39 of 40 rule uses (97%).

Loop 1: A, B
  Pattern: A → A → A → B → A

  round  line  size  rule  triggered by
      1    24     3  A     (f c c)
      1    36     3  A     (f c n0)
      1    48     3  A     (f c n1)
      1    61     3  B     (f c n2)
      2    74     4  A     (f (s c) n3)
      2    86     4  A     (f (s c) n4)
      2    98     4  A     (f (s c) n5)
      2   111     4  B     (f (s c) n6)
      …
      5   224     7  A     (f (s (s (s (s c)))) n15)
      5   236     7  A     (f (s (s (s (s c)))) n16)
      5   248     7  A     (f (s (s (s (s c)))) n17)
      5   261     7  B     (f (s (s (s (s c)))) n18)

   lines  branch  rounds  uses  side effects  discarded  repeats
  24-261       0       5    20            19          0        0

Search
  1 branch: 1 still open, 0 with a conflict
  40 rule uses: 0 discarded, 0 repeating discarded work

Most used rules
  uses  runaway  discarded  repeats  rule
    20        0          0        0  side
    15       15          0        0  A
     5        5          0        0  B
