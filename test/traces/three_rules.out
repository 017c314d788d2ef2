Found 1 runaway episode, behind 19 of 20 rule uses (95%).

Loop 1: valid_next, repr_owner, owner_valid
  Pattern: valid_next → repr_owner → owner_valid → valid_next

  round  line  size  rule         triggered by
      1    48     2  valid_next   (valid x)
      1    54     3  repr_owner   (repr (next x))
      1    59     3  owner_valid  (owner (next x))
      2    71     3  valid_next   (valid (next x))
      2    77     4  repr_owner   (repr (next (next x)))
      2    82     4  owner_valid  (owner (next (next x)))
      …
      5   140     6  valid_next   (valid (next (next (next (next x)))))
      5   146     7  repr_owner   (repr (next (next (next (next (next x))))))
      5   151     7  owner_valid  (owner (next (next (next (next (next x))))))

   lines  branch  rounds  uses  side effects  discarded  repeats
  48-151       0       5    15             4          0        0

Search
  1 branch: 1 still open, 0 with a conflict
  20 rule uses: 0 discarded, 0 repeating discarded work

Most used rules
  uses  runaway  discarded  repeats  rule
     5        5          0        0  valid_next
     5        5          0        0  repr_owner
     5        5          0        0  owner_valid
     1        0          0        0  frame1
     1        0          0        0  frame2
     1        0          0        0  frame3
     1        0          0        0  frame4
     1        0          0        0  frame5
