# Notes

## Open questions
None.

## Rules that must always hold
1. An identifier that's reused after a retreat is a new expression. It inherits nothing from the
   old one, and what was built from the old one doesn't change.
2. Every rule use is charged to exactly one branch: the one that was being explored at the time.
3. A branch is discarded just when a retreat leaves it or its helper solver is seen to have ended,
   and a discarded use never feeds a later one.
4. A chain is called runaway only when each use feeds the next, the same rules really repeat,
   and its expressions grow every round. Frequent use alone never qualifies, and nor does a counter,
   or a chain that grows only every other round.
5. Work is called repeated only if the same work was done before, and all of that was discarded.
6. A log that was cut off by a timeout is still reported on, and damage that the trace can show is
   never passed off as healthy. A warning is enough for that, and keeps the usual exit code.
7. If a runaway chain has a pattern of up to three uses, every use on it is counted as runaway,
   whichever triggers it runs through. So is every use on a chain with a longer pattern, if just one
   trigger of each use grows from round to round, the others keep their sizes, and each use's last
   round is among its 64 latest ancestors. The other triggers' symbols and order don't matter, and a
   match can list the growing one several times, if it does so as often in each round.
8. In a comparison, each trace's loops and counts are those that `report` finds in it alone.
9. A trace that's compared with itself shows no change and no departure, even if its quantifiers'
   made-up names were renumbered one to one. That doesn't cover a function that's called `k!3`.
10. In a comparison, a use is charged at most once, and only to a departure that it is or really
    descends from.
11. With `--from`, the uses that are left out and those that are covered add up to the trace's uses.
12. After its first two lines, `--from 1` gives the usual report.
13. Two names, of quantifiers or functions, are the same only if their bytes are.

## Other rules that a user would notice
These add to what SPEC.md and README.md say.

### Refusals and warnings
- `--rounds` is at least 3. A LINE after the last whole line is `past the end`, however many digits
  it has.
- A known line is refused with its line number, and nothing is reported, if it has the wrong fields,
  an undeclared identifier, an unknown fingerprint or a level that fits no solver, if it retreats
  too far for its solver, or if it's an `[end-of-instance]` and every use has had one. The reason of
  an `[assign]` and the names of an `[attach-var-names]` are free text, so their identifiers aren't
  checked. A log that declares no expressions is refused too.
- A last line with no line break is taken to be cut off. It's left out with a warning, and so are
  lines of an unknown kind, which share one warning that counts them.
- These are reported on as they stand, with one warning for each kind: a use that's never ended, a
  guess with no `[push]` of its own, a `[push]` in a branch that has had a conflict, a quantifier's
  match with no triggers, a `[new-match]` whose trigger was never attached or only in branches that
  are discarded, a second use of a theory's match or of one whose last use still stands, a name with
  ` #` in it, and a line with a second tag or a zero byte in it.
- `compare` reads BEFORE and then AFTER, and stops at the first that's refused. Its warnings and
  refusals about a trace begin with that argument, even if it's `-`.

### Branches
- Every `[push]` opens a branch, including a scope that the prover's caller asked for. A `[push] 0`
  inside a branch is a helper solver starting, and its search hangs below that branch.
- If a `[pop]`, or a `[push]` other than `[push] 0`, has the wrong level for the current solver but
  the level at which an enclosing one was left, the helpers inside the nearest such solver have
  ended. Their open branches are discarded at that line, which is then applied as usual. One warning
  counts those helpers.

### Uses and their products
- A use produces the expressions that `[attach-enode]` lines add in its own branch while it's open,
  even after a helper solver has run. The first origin stands until its branch is discarded, except
  that a theory gives way to any other origin. So an expression that comes back after a retreat has
  lost its ancestry, even if it isn't declared again.
- A theory's step that nothing feeds only gives its products to the use that it's directly inside,
  which can be another such step.
- Two of a theory's steps are the same work if they have the same axiom number, and their bindings,
  their triggers and the fact on their `[instance]` lines read the same. A step that names none of
  those three is never a repeat.

### Names, shapes and sizes
- A name runs from its first word to its last, so blanks around it aren't part of it. Z3 made it up
  if it's `k!` and then one or more digits.
- A `[mk-lambda]` counts as a quantifier. A shape leaves out how many variables are bound. Within
  one trace, it includes the names of the quantifiers inside it. A theory has no shape.
- Sizes count a shared argument each time that it's written. Past 10^18 symbols, only one of an
  expression's arguments is counted in full, and each other for at most 10^18 plus its depth.

### What's shown
- Expressions are shown up to 72 bytes.
- A control character in a name, even a tab, is shown as U+FFFD, and is replaced before names are
  sorted. Two names can be shown alike, as the byte E9 and the text `\xE9` are.
- In a report, rules with equal counts are in order of their first covered use. `--from` doesn't
  affect how other ties are broken.
- A comparison adds ` (was NAME)` even if only the `@LINE` differs.
- `Loops` and `Rules that changed` go from the largest rise to the largest fall, and then by their
  last column's bytes. `Where the search departs` has the most uses first, and then the earlier
  line. A comparison leaves out a table with no rows.
