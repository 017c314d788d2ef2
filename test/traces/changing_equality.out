Found 1 runaway episode, behind 39 of 40 rule uses (97%).

Loop 1: A, B, C, D
  Pattern: A → B → C → D → A

  round  line  size  rule  triggered by
      1    26     2  A     (f c)
      1    38     3  B     (f (f c))
      1    50     4  C     (f (f (f c)))
      1    62     5  D     (f (f (f (f c))))
      2    74     6  A     (f (f (f (f (f c)))))
      2    86     7  B     (f (f (f (f (f (f c))))))
      2    98     8  C     (f (f (f (f (f (f (f c)))))))
      2   110     9  D     (f (f (f (f (f (f (f (f c))))))))
      …
      5   218    18  A     (f (f (f (f (f (f (f (f (f (f (f (f (f (f (f (f (f c)))))))))))))))))
      5   230    19  B     (f (f (f (f (f (f (f (f (f (f (f (f (f (f (f (f (f (f c)))))))))))))))))…
      5   242    20  C     (f (f (f (f (f (f (f (f (f (f (f (f (f (f (f (f (f (f (f c))))))))))))))…
      5   254    21  D     (f (f (f (f (f (f (f (f (f (f (f (f (f (f (f (f (f (f (f (f c)))))))))))…

   lines  branch  rounds  uses  side effects  discarded  repeats
  26-254       0       5    20            19          0        0

Search
  1 branch: 1 still open, 0 with a conflict
  40 rule uses: 0 discarded, 0 repeating discarded work

Most used rules
  uses  runaway  discarded  repeats  rule
    20        0          0        0  side
     5        5          0        0  A
     5        5          0        0  B
     5        5          0        0  C
     5        5          0        0  D
