Found 1 runaway episode, behind 12 of 12 rule uses (100%).

Loop 1: A, B, C, D
  Pattern: A → B → C → D → A

  round  line  size  rule  triggered by
      1    28     4  A     (f (c a b))
      1    39     5  B     (f (n (c a b)))
      1    50     6  C     (f (n (n (c a b))))
      1    61     7  D     (f (n (n (n (c a b)))))
      2    72     8  A     (f (n (n (n (n (c a b))))))
      2    83     9  B     (f (n (n (n (n (n (c a b)))))))
      2    94    10  C     (f (n (n (n (n (n (n (c a b))))))))
      2   105    11  D     (f (n (n (n (n (n (n (n (c a b)))))))))
      3   116    12  A     (f (n (n (n (n (n (n (n (n (c a b))))))))))
      3   127    13  B     (f (n (n (n (n (n (n (n (n (n (c a b)))))))))))
      3   138    14  C     (f (n (n (n (n (n (n (n (n (n (n (c a b))))))))))))
      3   149    15  D     (f (n (n (n (n (n (n (n (n (n (n (n (c a b)))))))))))))

   lines  branch  rounds  uses  side effects  discarded  repeats
  28-149       0       3    12             0          0        0

Search
  1 branch: 1 still open, 0 with a conflict
  12 rule uses: 0 discarded, 0 repeating discarded work

Most used rules
  uses  runaway  discarded  repeats  rule
     3        3          0        0  A
     3        3          0        0  B
     3        3          0        0  C
     3        3          0        0  D
