# Notes

## Open questions
- **Which prover's log?** SPEC.md names none. The program reads the trace that Z3 writes with
  `trace=true`, since most verifiers use Z3. No Z3 was at hand, so the reader follows the format as
  remembered, and has only met logs written for the tests. Try it on a real one first.
- **Is a counter a growing expression?** In `f(1)`, `f(2)`, `f(3)` the expressions stay the same
  size, so that chain isn't called runaway, though it can also make a proof time out.
- **How often is "repeats"?** Five rounds, unless the user chooses another number from three up.

## Rules that must always hold
1. An identifier that's reused after a retreat is a new expression. It inherits nothing from the
   old one, and what was built from the old one doesn't change.
2. Every rule use is charged to exactly one branch: the one that was being explored at the time.
3. A retreat discards just the branches that it leaves, and a discarded use never feeds a later one.
4. A chain is called runaway only when each use feeds the next, its pattern repeats, and its
   expressions grow every round. Frequent use alone never qualifies.
5. Work is called repeated only if the same work was done before, and all of that was discarded.
6. A log that was cut off by a timeout is still reported on, and a damaged one is never passed off
   as healthy.
