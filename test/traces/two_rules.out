Found 1 runaway episode, behind 14 of 15 rule uses (93%).

Loop 1: valid_next, repr_valid
  Pattern: valid_next → repr_valid → valid_next

  round  line  size  rule        triggered by
      1    45     2  valid_next  (valid x)
      1    51     3  repr_valid  (repr (next x))
      2    63     3  valid_next  (valid (next x))
      2    69     4  repr_valid  (repr (next (next x)))
      …
      5   117     6  valid_next  (valid (next (next (next (next x)))))
      5   123     7  repr_valid  (repr (next (next (next (next (next x))))))

   lines  branch  rounds  uses  side effects  discarded  repeats
  45-123       0       5    10             4          0        0

Search
  1 branch: 1 still open, 0 with a conflict
  15 rule uses: 0 discarded, 0 repeating discarded work

Most used rules
  uses  runaway  discarded  repeats  rule
     5        5          0        0  valid_next
     5        5          0        0  repr_valid
     1        0          0        0  frame1
     1        0          0        0  frame2
     1        0          0        0  frame3
     1        0          0        0  frame4
     1        0          0        0  frame5
