Loops: 0 new, 0 worse, 1 old, 0 gone
Rule uses: 6 → 6
Repeats: 0 → 0

Loops
  before  after  change  status  rules
       6      6       0  old     k!2 (was k!1)
