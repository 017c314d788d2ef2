Loops: 1 new, 0 worse, 1 old, 0 gone
Rule uses: 14 → 23
Repeats: 0 → 0

Loops
  before  after  change  status  rules
       0     10     +10  new     depth_valid, valid_parent
      12     12       0  old     k!14 (was k!12)

Where the search departs
  uses  first line  rule        why
    11         113  root_valid  new rule

Rules that changed
  before  after  change  rule
       1      5      +4  depth_valid
       1      5      +4  valid_parent
       0      1      +1  root_valid
