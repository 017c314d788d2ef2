# Notes

## Open questions
None.

## Rules that must always hold
1. An identifier that's reused after a retreat is a new expression. It inherits nothing from the
   old one, and what was built from the old one doesn't change.
2. Every rule use is charged to exactly one branch: the one that was being explored at the time.
3. A branch is discarded just when a retreat leaves it or its helper solver is seen to have ended,
   and a discarded use never feeds a later one.
4. A chain is called runaway only when each use feeds the next, the same rules really repeat,
   and its expressions grow every round. Frequent use alone never qualifies, and nor does a counter,
   or a chain that grows only every other round.
5. Work is called repeated only if the same work was done before, and all of that was discarded.
6. A log that was cut off by a timeout is still reported on, and damage that the trace can show is
   never passed off as healthy. A warning is enough for that, and keeps the usual exit code.
7. If a runaway chain has a pattern of up to three uses, every use on it is counted as runaway,
   whichever triggers it runs through. So is every use on a chain with a longer pattern, if just one
   trigger of each use grows from round to round, the others keep their sizes, and each use's last
   round is among its 64 latest ancestors. The other triggers' symbols and order don't matter.
8. In a comparison, each trace's loops and counts are those that `report` finds in it alone.
9. A trace that's compared with itself shows no change and no departure, even if its quantifiers'
   made-up names were renumbered one to one. That doesn't cover a function that's called `k!3`.
10. In a comparison, a use is charged at most once, and only to a departure that it is or really
    descends from.
11. With `--from`, the uses that are left out and those that are covered add up to the trace's uses.
12. After its first two lines, `--from 1` gives the usual report. Without the option, those two
    lines aren't there and every use is covered.
13. Two names, of quantifiers or functions, are the same only if their bytes are.

## Other rules that a user would notice
- `--rounds` is at least 3.
- In rule 7, a growing trigger that a match lists several times is still one trigger, if it's listed
  as often in each round.
- A last line with no line break is taken to be cut off. It's left out, with a warning.
- Lines of an unknown kind are skipped, with one warning that counts them.
- A known line that has the wrong fields, an undeclared identifier, an unknown fingerprint or a
  level that fits no solver is refused with its line number, and nothing is reported. So is a
  retreat that goes too far for its solver, and a log that declares no expressions.
- Identifiers are checked on every known line, except in the reason of an `[assign]` and the names
  of an `[attach-var-names]`, which are free text.
- An `[end-of-instance]` is refused if every use has had one.
- These are reported on as they stand, with one warning for each kind and the usual exit code: a use
  that's never ended, a guess with no `[push]` of its own, a `[push]` in a branch that has had a
  conflict, a quantifier's match with no triggers, a `[new-match]` whose trigger was never attached
  or only in branches that are discarded, a second use of a theory's match or of one whose last use
  still stands, a name with ` #` in it, and a line with a second tag or a zero byte in it.
- A name runs from its first word to its last, so blanks around it aren't part of it. A tab inside
  it is shown as U+FFFD, like any control character. Two names can be shown alike, as the byte E9
  and the text `\xE9` are.
- A name that's `k!` and then one or more digits is one that Z3 made up. A `[mk-lambda]` counts as a
  quantifier. A shape leaves out how many variables are bound, and includes the names of the
  quantifiers inside it.
- A theory's steps are uses of a rule such as `theory:arith`.
- Two of a theory's steps are the same work if they have the same axiom number, and their bindings,
  their triggers and the fact on their `[instance]` lines read the same. A step that names none of
  those three is never a repeat.
- A use produces the expressions that `[attach-enode]` lines add in its own branch while it's open,
  even after a helper solver has run. The first origin stands until its branch is discarded, except
  that a theory gives way to any other origin.
- If no use feeds a theory's step, and the use that it's directly inside is open in the same branch,
  what's attached during the step counts as attached during that use. That can be another such step.
  Any other step keeps its products.
- An expression that comes back after a retreat without being declared again has lost its ancestry.
- Every `[push]` opens a branch, including a scope that the prover's caller asked for. A `[push] 0`
  inside a branch is another solver starting, and its search hangs below that branch.
- If a `[pop]`, or a `[push]` other than `[push] 0`, has the wrong level for the current solver but
  the level at which an enclosing one was left, the helpers inside the nearest such solver have
  ended. Their open branches are discarded at that line, which is then applied as usual. One warning
  counts those helpers, and the exit code is the usual one.
- A use that descends from several episodes is a side effect of the one that began last.
- Sizes count a shared argument each time that it's written. Past 10^18 symbols, only one of an
  expression's arguments is counted in full, and each other for at most 10^18 plus its depth.
- Expressions are shown up to 72 bytes.
- `report --from LINE` covers the uses whose `[instance]` is on that line or later. It chooses which
  uses are counted, and not how they're judged: a covered use is runaway, a side effect, discarded
  or a repeat just as it is in the whole trace. So a repeat's `first line` can be before LINE.
  Warnings, refusals and the count of branches are about the whole trace too.
- With `--from`, an episode is shown if a use on one of its chains is covered. Side effects aren't
  enough. Its chain, and its `rounds`, are those of the longest that ends with a covered use. Its
  rules are those of that chain and of its covered uses, and loops go by those. Its `lines` and
  `branch` are the whole episode's. Rules with equal counts are in order of their first covered use,
  and other ties are broken as without the option.
- A LINE after the last whole line is `past the end`, however many digits it has.
- `compare` reads BEFORE and then AFTER, and stops at the first that's refused. Its warnings and
  refusals about a trace begin with that argument, even if it's `-`. Two `-`s are refused.
- Rules that have uses become partners one to one: first by name, unless Z3 made it up, and then by
  the shape of the quantifier in their first use, without the names of the quantifiers inside it.
  Several with one shape pair in order of first use. A theory has no shape.
- Two loops are the same if their rules are exactly each other's partners. A loop is worse if its
  cost has at least doubled.
- A use in AFTER departs if its rule has no partner, or if it's fed by a rule that, going by
  partners, never fed its rule in BEFORE. It and its descendants are each charged to the earliest
  departure among themselves and their ancestors. Discarded uses count, in both traces.
- A comparison shows a rule by AFTER's name, with ` (was NAME)` if BEFORE's report has another, even
  if only the `@LINE` differs. Control characters are replaced before names are sorted.
- `Loops` and `Rules that changed` go from the largest rise to the largest fall, and then by their
  last column's bytes. `Where the search departs` has the most uses first, and then the earlier
  line. A table with no rows is left out.
