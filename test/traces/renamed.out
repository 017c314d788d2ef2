Loops: 0 new, 0 worse, 0 old, 0 gone
Rule uses: 7 → 12
Repeats: 0 → 0

Where the search departs
  uses  first line  rule          why
     2          51  k!5           new rule
     1          12  k!1           new rule
     1         106  theory:array  new rule

Rules that changed
  before  after  change  rule
       0      2      +2  k!5
       1      3      +2  list.dfy.14:5 (was list.dfy.12:5)
       1      2      +1  edited
       0      1      +1  k!1
       1      2      +1  k!3 (was k!2)
       0      1      +1  theory:array
       1      0      -1  k!1
       2      1      -1  k!4 (was k!3)
       1      0      -1  theory:arith
