Loops: 0 new, 0 worse, 0 old, 0 gone
Rule uses: 4 → 13
Repeats: 0 → 0

Where the search departs
  uses  first line  rule   why
     9          57  trans  fed by sorted, trans

Rules that changed
  before  after  change  rule
       1     10      +9  trans
