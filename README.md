# Where the Prover Got Lost

`lost` explains why a proof that used to take seconds now times out. A prover such as Z3 works by
applying rules, which are its quantified axioms, to the expressions that it has so far. Each
application is a **use** of the rule. The expressions that it matched are its **triggers**, and it
produces new expressions that can trigger further uses. When rules keep feeding one another ever
larger expressions, the proof may never end.

`lost` reads the prover's trace, rebuilds the branches of the search and the ancestry of its
expressions, and names those rules. It also reports work that was done again after being discarded.

## A first run
Build the command, and run it on the small made-up trace in examples/:

    stet build -o lost
    ./lost report examples/tree.log

The report begins like this:

    Found 2 runaway episodes, behind 22 of 38 rule uses (57%).

    Loop 1: valid_parent, depth_valid
      Pattern: valid_parent → depth_valid → valid_parent

      round  line  size  rule          triggered by
          1   250     2  valid_parent  (valid node)
          1   257     3  depth_valid   (depth (parent node))
          2   264     3  valid_parent  (valid (parent node))
          2   271     4  depth_valid   (depth (parent (parent node)))
          …
          6   320     7  valid_parent  (valid (parent (parent (parent (parent (parent node))))))
          6   327     8  depth_valid   (depth (parent (parent (parent (parent (parent (parent node)))))))

        lines  branch  rounds  uses  side effects  discarded  repeats
      250-327       2       6    12             0          0       10
      176-239       1       5    10             0         10        0

Here `valid_parent` and `depth_valid` take turns, and each round wraps the node in one more
`parent`. Those are the two rules to look at. The second table shows that the prover ran away like
this twice, in two branches of its search. The report goes on to the search's totals, the most used
rules and the most repeated work.

To get a trace of your own proof, run `z3 trace=true proof=true -T:30 query.smt2`, which writes
z3.log, and then run `./lost report z3.log`. The program has only met made-up traces so far, so read
"What it can miss" before you trust a report that finds nothing.

## The commands
- `report TRACE` finds the loops and the repeated work. `--rounds N` sets how many rounds make a
  chain runaway, which is 5 by default, and `--top N` sets how many loops and rows are shown, which
  is 10. `--from LINE` leaves out the uses before that line.
- `branches TRACE` lists every branch with its guess, its fate and the uses that are charged to it.
- `ancestry TRACE LINE` shows the longest chain that led to the use on that line, as in
  `./lost ancestry examples/tree.log 271`.
- `compare BEFORE AFTER` shows what changed between two traces.

A trace of `-` is standard input.

The exit code is 1 if `report` finds a runaway episode or `compare` a loop that's new or worse, 2 if
the input or the command line is refused, and otherwise 0. A trace that's cut off or looks damaged
can also get warnings on standard error, which don't change the code.

## Reading the report
- A **use** is one `[instance]` in the trace, and is known by its line. It **feeds** another if it
  produced one of the expressions that triggered it. A theory's step is a use too, of a rule such as
  `theory:arith`. But if nothing feeds it, and it's inside another use in the same branch, its
  products count as that use's.
- A **branch** is a part of the search that the prover can retreat from, and usually follows one
  guess. Each use is charged to the branch that was being explored at the time.
- A **rule** is the quantifiers that have the same name. If Z3 made the name up, as with `k!12`,
  they must also have the same **shape**: their patterns and body, with a blank for each largest
  part that has no bound variable in it. Where several rules with uses share a name, each is shown
  as `k!12@LINE`, with the first line that declares a quantifier of that name and shape.
- Two **names** are the same only if their bytes are. Spaces inside a name are shown as written, and
  a byte that isn't UTF-8 as `\xE9`.
- A **chain** is a series of uses in which each feeds the next. It's **runaway** if it goes through
  enough **rounds** of a **pattern** that applies the same rules to the same function symbols, and
  each expression has more symbols than the one in its place a round earlier. That number of symbols
  is the expression's **size**.
- An **episode** is the runaway chains that share a use, or that have the same rules and go back to
  the same first chain. Its **side effects** are the other uses that descend from it. A use that
  descends from several episodes is a side effect of the one that began last.
- A **loop** is the episodes that have the same rules. It shows the longest chain of its costliest.
- A use is **discarded** once the prover retreats from its branch, or its helper solver has ended.
  It's a **repeat** if the same formula was applied to the same values before, and every such use
  has been discarded.

## Reporting from a given line on
One trace can hold many proofs. `branches` shows the line where the one that timed out begins, and
`report --from LINE` covers only the uses on that line or later:

    ./lost report --from 244 examples/tree.log

    From line 244: 26 earlier rule uses left out.

    Found 1 runaway episode, behind 12 of 12 rule uses (100%).

The counts of uses, the percentage and the order of loops and rows go by the covered uses. The exit
code is 1 only if an episode is shown. LINE can be from 1 to the trace's last whole line.

The whole trace is still read and judged, so it takes as long. A covered use is runaway, a side
effect, discarded or a repeat just as it is without the option. Warnings, refusals, the count of
branches, line and branch numbers and rules' names don't change either.
- An episode that's under way at LINE is shown, however few of its uses are covered. Its `lines` and
  `branch` are the whole episode's. Its chain and `rounds` are those of the longest chain that ends
  with a covered use, which can begin before LINE. Its rules are those of that chain and of its
  covered uses, and episodes are gathered into loops by those.
- An episode whose chains all end before LINE isn't shown, even if it has later side effects. Those
  count as uses, but not as behind any episode.
- Work that was discarded before LINE and is done again after it is a repeat, so its `first line`
  can be before LINE.

## Comparing two traces
`compare BEFORE AFTER` shows what changed between the proof that took seconds and the one that times
out. It takes `--rounds` and `--top`, and one of the traces can be `-`, but not both. Each is read
as `report` reads it, and a warning or refusal says which it's about.

    ./lost compare test/traces/new_lemma.before.log test/traces/new_lemma.after.log

    Loops: 1 new, 0 worse, 1 old, 0 gone
    Rule uses: 14 → 23
    Repeats: 0 → 0

    Loops
      before  after  change  status  rules
           0     10     +10  new     depth_valid, valid_parent
          12     12       0  old     k!14 (was k!12)

    Where the search departs
      uses  first line  rule        why
        11         113  root_valid  new rule

    Rules that changed
      before  after  change  rule
           1      5      +4  depth_valid
           1      5      +4  valid_parent
           0      1      +1  root_valid

- Rules that have uses are paired as **partners**: first by name, unless Z3 made it up, and then by
  the shape of the quantifier in their first use, without the names of quantifiers inside it.
  Several with one shape pair in order of first use. A rule is shown by its name in AFTER, with
  `(was NAME)` if its partner has another.
- Two loops are the same if their rules are exactly each other's partners. A loop's **cost** is its
  episodes' uses and side effects. It's `new` if only AFTER has it, `gone` if only BEFORE does,
  `worse` if its cost has at least doubled, and otherwise `old`. Those two go by cost alone. So a
  loop with many more rounds can be `old` if most of its cost is side effects. And one can be
  `worse` just because it now begins after another, and so gets the side effects that they share.
- A use in AFTER **departs** if its rule has no partner (`new rule`), or if it's `fed by` a rule
  that, going by partners, never fed its rule in BEFORE. Each use is charged to the earliest
  departure among itself and its ancestors, if there is one. A row adds up a rule's charges, and
  shows its first departure that has any. Discarded uses count, in both traces.

Rules can be paired wrongly:
- Two with the same name of yours are partners, whatever they say. If names hold line numbers, as
  `list.dfy.12:5` does, an edit can give one quantifier the name that another had.
- Unrelated rules can have one shape, as `(f x a)` and `(f x b)` do, so a new rule can be taken for
  one that was removed. Rules of one shape swap partners if their first uses change order, and one
  that's added or removed can shift the others' partners.
- A rule has no partner if both its name and its shape changed, as when a function in it is renamed.
  That's so even if Z3 made the function's name up. A made-up name never counts as the same name.
- Only a rule's first use gives it a shape, though a name of yours can cover several quantifiers.
- A rule that BEFORE declares but never uses can't be a partner, so in AFTER it can be a `new rule`.

Any of those can show a loop as both new and gone, take a new loop for an old one, or add or hide a
departure.

## What's proved and what's only tested
The central promise is proved: every use that's counted as runaway is on a chain of the search that
repeats and grows for enough rounds. It's also proved that no short loop is missed. If a runaway
chain's pattern has one, two or three uses, every use on it is counted, whichever triggers it runs
through. Finding longer patterns is only tested, and "What it can miss" says which are promised.

These are proved as well:
- **Every use is charged once.** An `[instance]` line adds exactly one use, and charges it to the
  branch that's being explored. No other line adds a use, changes one or moves a charge, and the
  branches' counts add up to the uses.
- **A reused identifier is a new expression.** A declaration gives its identifier an expression with
  no ancestry, and changes no other. No other line points an identifier at another expression.
- **Retreats are followed exactly.** A `[push]` enters a new branch, and a `[pop]` discards just as
  many innermost branches as it says. If the line's level shows that helper solvers have ended,
  their branches are discarded first. No other line enters or discards a branch, and a new use is
  never fed by a discarded one.
- **Repeats are real.** A use is a repeat exactly when the same work was done before and all of that
  has been discarded, except that a theory's step that names nothing is never one.
- **A line is only refused for a reason.** If its fields can be read, it's refused exactly when it
  has an undeclared identifier, an unknown fingerprint or a level that fits no solver, retreats too
  far, or ends a use that never began.
- **Sizes are exact up to 10^18.** An expression's size is one more than the sum of its arguments'.
- **No use is counted twice when episodes are counted.** An episode's side effects are exactly the
  uses that are in no episode, descend from it, and descend from no later one.
- **`--from` leaves out exactly the uses before its line.** An episode is shown only if it has a
  covered use that's on a runaway chain, and when it's counted, just its covered uses and covered
  side effects count. Every covered use on a runaway chain whose pattern has up to three uses is
  still counted, even if the chain began before the line.
- **Rules are paired one to one in a comparison.** Partners have a name or a shape in common, and no
  two rules that do are both left without a partner. Lining up the two traces' loops doesn't change
  either trace's total cost.
- **A rule is charged exactly the uses whose earliest departure is one of its own.** So no use is
  charged twice, or to a departure that it neither is nor descends from. The use that's shown for a
  rule is one of its departures, with no other behind it, and the rules that it's `fed by` are just
  those that newly feed it. Nothing departs if the two searches have the same uses and each rule is
  its own partner.

One rule is checked on every run: the chain that's shown repeats and grows for enough rounds, and
each of its uses feeds the next. The program would crash rather than show one that doesn't. The
check itself is proved, and so is that the chain comes from the search.

The rest is only tested:
- **Reading the trace is only tested,** and the proofs above rely on it, so a mistake there could
  hide a loop or show a false one. That includes splitting the trace into lines, numbering them and
  reading their fields, where the proofs cover just a line's tag, a declaration's identifier and a
  retreat's count. It includes which symbol, arguments and producer an expression has, which rule,
  triggers, formula and values a use has, and so which quantifiers are one rule and which work is
  the same. How sizes past 10^18 compare is only tested too.
- **Forming episodes is only tested.** That's how chains are grouped, which episode is the later,
  and that the chain that's shown is the episode's own and its longest. Only tests show that a chain
  which grows every other round is left out, since the proofs and the check would accept one.
- **Most of `--from` is only tested.** That's reading and refusing LINE, which chain and rules are
  shown, the report's other counts and its order, and that `--from 1` gives the usual report.
- **A comparison's verdicts are only tested.** That's working out names and shapes, pairing by name
  before shape and then by first use, which loops are the same, and whether one is `new`, `worse`,
  `old` or `gone`. Only tests show that its loops and counts are those of `report`, that the
  departure that's shown is a rule's first, and that a trace shows no change when it's compared
  with itself or with a renumbered copy.
- **All the output is only tested,** with the warnings and the exit codes. So is that the counts
  stay the same on their way into the report, with or without `--from`.

The tests compare the replay, the rules and their names, the search for patterns, the episodes and
the whole comparison with plain models, on generated input. The comparison's model reads its loops
from each trace's own report. For the patterns that are promised, the episodes' model tries every
trigger of every use. Loops of up to 64 uses are also planted among triggers that don't grow, and
all their uses have to be found.

The tests also damage healthy traces. examples/every_kind.log is cut at every byte, and each of its
lines is cut or zeroed at every byte. In it and in examples/tree.log, each line in turn is lost,
doubled, halved, garbled and joined to the next. The result has to be refused, be warned of or leave
the report as it was, except for the damage that's listed below.

## What it can miss
- No trace from a real Z3 has been tried. The reader and its checks for damage follow the format as
  remembered, and have only met traces that were written for the tests.
- Every runaway chain whose pattern has one, two or three uses is found. So is one with a longer
  pattern if its uses have one trigger each, or if all of these hold:
  - Just one trigger of each use grows from round to round. A match can list it several times, if it
    does so as often in each round.
  - Each use has as many other triggers as it had a round earlier, and they keep their sizes. Their
    symbols, their order and where they came from don't matter.
  - Each use's last round, the use in its place a round earlier, is among its 64 latest ancestors.

  Nothing is promised of other long loops, such as one in which a second trigger grows or shrinks.
  They're only looked for in four ways, each of which guesses one trigger for each use: the one with
  the longest ancestry, one that the same rule produced, the largest, and one that seems to grow.
- Growth is judged from one round of the shortest pattern to the next. A chain that only grows every
  other round isn't reported, and nor is a counter such as `(f 1)`, `(f 2)`, `(f 3)`.
- A chain whose rules come in an irregular order has no rounds, so it isn't reported, even if it
  grows at every use.
- A loop through a nested quantifier is missed if one use only makes the quantifier that the next
  applies. Making a quantifier doesn't count as feeding its uses.
- A product that's attached again outside any use has no producer if a retreat had removed it, or if
  a theory's step had made it. That cuts its chain, and can hide a loop of any length.
- Where an expression has two arguments of more than 10^18 symbols, the smaller is judged by its
  depth. So its growth can be missed, and it's taken to grow if it only gets deeper.
- Quantifiers can be joined or split wrongly. Different ones are one rule if you gave them the same
  name, or if they have the same made-up name and differ only in parts with no bound variable, as
  `(f x a)` and `(f x b)` do. That can show a loop where nothing repeats. One quantifier is several
  rules if it comes back with another made-up name, or with a made-up name and another shape, as
  when Z3 simplifies it, renumbers its variables or fills in a value that has a quantifier in it.
  That can hide a loop.
- All of a theory's axioms count as one rule. So five different ones, each used once on a growing
  term, are shown as a loop. A quantifier that's named `theory:arith` is one rule with that theory,
  and the same goes for any other theory's name.
- A name with a space in it can't end with a word that looks like an identifier. In `old x#0`, `x#0`
  is read as an argument, so the trace is refused unless that has been declared.
- A rule that only supplies an equality between existing expressions isn't seen to feed the match
  that needed it, since `[eq-expl]` lines aren't followed. So it isn't named in the loop.
- A helper solver that ends with no `[pop]` is only seen to have ended at its caller's next `[pop]`,
  or `[push]` other than `[push] 0`, and only if that has another level than the helper's. Until
  then the caller's uses are taken for the helper's, and they're discarded with it. That can cut a
  chain. A lost `[pop]` can look the same, so there's a warning.
- Damage that leaves a trace which a prover could have written gets no warning. That includes a lost
  `[conflict]`, `[attach-meaning]` or guess, a doubled `[push] 0`, an identifier that's changed to
  another declared one, a changed name, a declaration that loses its last arguments or whose
  argument no longer looks like one, a lost declaration whose identifier had been used before, and a
  lost match whose fingerprint an unused or discarded one had. So does a lost `[pop]`, unless a
  later `[push]` or `[pop]` gives it away. Such damage can hide a loop.

## Time and memory
A million uses, in a trace of 150 MB, take about 3 seconds and 1 GB. Comparing two traces takes
about as long as reporting on both: 10 to 15 seconds and 2 GB for a million uses each, or 23 seconds
and 3 GB if every use has a rule of its own.

Uses with several triggers cost more:
- A million uses with two triggers each take 4 to 12 seconds and up to 2.5 GB, and 10,000 uses with
  ten take under 2 seconds.
- Where uses with k triggers each feed one another, time grows as k^4 and memory as k^3. A thousand
  uses with thirty take up to 9 seconds and 0.5 GB, and with a hundred they can take many minutes or
  run out of memory.
- Time and memory can double with each use in a long pattern whose growing trigger has the symbol
  and size of another of its triggers, if the two lead back to uses that only differ in their sizes.
  A loop that was built with 21 of those in a round took 20 seconds and 6 GB.
