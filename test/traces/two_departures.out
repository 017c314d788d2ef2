Loops: 0 new, 0 worse, 0 old, 0 gone
Rule uses: 2 → 7
Repeats: 0 → 3

Where the search departs
  uses  first line  rule   why
     3          23  early  new rule
     3          28  late   new rule

Rules that changed
  before  after  change  rule
       0      2      +2  late
       0      1      +1  early
       1      2      +1  join
       1      2      +1  step
