Loops: 2 new, 0 worse, 0 old, 0 gone
Rule uses: 1 → 6
Repeats: 0 → 0

Loops
  before  after  change  status  rules
       0      3      +3  new     down
  … and 1 more loop

Where the search departs
  uses  first line  rule  why
     3          15  up    new rule
  … and 1 more rule

Rules that changed
  before  after  change  rule
       0      3      +3  down
  … and 2 more rules
