branch  parent  line  uses  repeats  subtree  outcome          guess
     0       -     1     0        0        2  open             -
     1       0    13     0        0        2  open             -
     2       1    14     0        0        2  discarded at 28  -
     3       2    15     1        0        1  discarded at 20  -
     4       2    20     1        1        1  discarded at 28  -
     5       4    25     0        0        0  discarded at 28  -
     6       5    26     0        0        0  discarded at 28  -
     7       6    27     0        0        0  discarded at 28  -
