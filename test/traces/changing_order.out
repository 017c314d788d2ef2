Found 1 runaway episode, behind 39 of 40 rule uses (97%).

Loop 1: A, B, C, D
  Pattern: A → B → C → D → A

  round  line  size  rule  triggered by
      1    26     3  A     (f c c)
      1    38     3  B     (f c n0)
      1    50     3  C     (f c n1)
      1    63     3  D     (f c n2)
      2    76     4  A     (f (s c) n3)
      2    88     4  B     (f (s c) n4)
      2   100     4  C     (f (s c) n5)
      2   113     4  D     (f (s c) n6)
      …
      5   226     7  A     (f (s (s (s (s c)))) n15)
      5   238     7  B     (f (s (s (s (s c)))) n16)
      5   250     7  C     (f (s (s (s (s c)))) n17)
      5   263     7  D     (f (s (s (s (s c)))) n18)

   lines  branch  rounds  uses  side effects  discarded  repeats
  26-263       0       5    20            19          0        0

Search
  1 branch: 1 still open, 0 with a conflict
  40 rule uses: 0 discarded, 0 repeating discarded work

Most used rules
  uses  runaway  discarded  repeats  rule
    20        0          0        0  side
     5        5          0        0  A
     5        5          0        0  B
     5        5          0        0  C
     5        5          0        0  D
