Loops: 0 new, 1 worse, 1 old, 1 gone
Rule uses: 11 → 17
Repeats: 0 → 0

Loops
  before  after  change  status  rules
       4      8      +4  worse   length
       4      7      +3  old     height
       3      0      -3  gone    append

Rules that changed
  before  after  change  rule
       4      7      +3  height
       1      3      +2  len_positive
       3      5      +2  length
       3      2      -1  append
