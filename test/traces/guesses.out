branch  parent  line  uses  repeats  subtree  outcome                    guess
     0       -     1     1        0        7  open                       -
     1       0    23     2        0        3  discarded at 49            p
     2       1    39     1        0        1  conflict, discarded at 49  q
     3       0    50     3        1        3  discarded at 73            (not p)
     4       0    74     0        0        0  open                       -
