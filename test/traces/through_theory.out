line  branch  rule          from  trigger
  24       0  unfold           -  (len s)
  39       1  theory:arith    24  (pos (len s))
  45       1  in_range        29  (seen s)
                              39  (le zero (len s))
                               -  (good H)
