# Where the Prover Got Lost

`lost` explains why a proof that used to take seconds now times out. It reads the prover's trace,
rebuilds the branches of the search and the ancestry of its expressions, and reports the rules that
keep feeding one another ever larger terms, and the work that was done again after being discarded.

## Running it
Build it with `stet build -o lost`. To get a trace, run `z3 trace=true proof=true -T:30 query.smt2`,
which writes z3.log. There's a small made-up one in examples/:

    ./lost report examples/tree.log
    ./lost branches examples/tree.log
    ./lost ancestry examples/tree.log 271

The report begins:

    Found 2 runaway episodes, behind 22 of 38 rule uses (57%).

    Loop 1: valid_parent, depth_valid
      Pattern: valid_parent → depth_valid → valid_parent

      round  line  size  rule          triggered by
          1   250     2  valid_parent  (valid node)
          1   257     3  depth_valid   (depth (parent node))
          2   264     3  valid_parent  (valid (parent node))
          2   271     4  depth_valid   (depth (parent (parent node)))
          …
          6   320     7  valid_parent  (valid (parent (parent (parent (parent (parent node))))))
          6   327     8  depth_valid   (depth (parent (parent (parent (parent (parent (parent node)))))))

        lines  branch  rounds  uses  side effects  discarded  repeats
      250-327       2       6    12             0          0       10
      176-239       1       5    10             0         10        0

It goes on to the search's totals, the most used rules and the most repeated work. `--rounds N` sets
how many rounds make a chain runaway (5), and `--top N` how many loops and rows are shown (10).

`branches` lists every branch with its guess, its fate and the uses that are charged to it.
`ancestry` shows the longest chain that led to the use on a line. A trace of `-` is standard input.

The exit code is 1 if `report` finds a runaway episode, 2 if the input or the command line is
refused, and otherwise 0. A million uses, in a trace of 150 MB, take about 5 seconds and 1 GB.

## Reading the report
- A **use** is one `[instance]` in the trace, and is known by its line. It **feeds** another if it
  produced one of the expressions that triggered it.
- A chain is **runaway** if each use feeds the next, every round applies the same rules to the same
  function symbols, and each expression has more symbols than the one in its place a round earlier.
- An **episode** is the runaway chains that share a use, or that have the same rules and go back to
  the same first chain. Its **side effects** are the other uses that descend from it.
- A **loop** is the episodes that have the same rules. It shows the longest chain of its costliest.
- A use is **discarded** once the prover retreats from its branch. It's a **repeat** if the same
  formula was applied to the same values before, and every such use has been discarded.

## What's proved, checked and tested
Proved:
- Every use is charged to exactly one branch, the one being explored when it begins, and the
  branches' counts add up to the number of uses.
- Retreating by some number of levels discards just that many innermost branches.
- Declaring an identifier makes a new expression with no ancestry, and changes no other expression.
- Looking up who produced an expression never gives a use from a discarded branch.

Checked on every run: the chain that's shown for an episode has passed a check that's proved to
accept exactly the runaway chains. It's also proved to refuse a chain whose expressions never grow,
or whose uses don't feed one another, however many uses there are.

Only tested: reading the trace, measuring expressions, crediting them to uses, noticing repeats,
finding the chains, grouping them into episodes, and all the output. Ancestry, repeats and the search
for patterns are compared with plain models on generated input.

## What it can miss
- It hasn't met a trace from a real Z3 yet (see NOTES.md).
- Where a use has several triggers, chains are followed in three ways: through the trigger with the
  longest ancestry, one that the same rule produced, and the largest. A loop that's on none of those
  is missed. Along each of them, a pattern of any length is found.
- Growth is judged from one round of the shortest pattern to the next. A chain that only grows every
  other round isn't reported, and nor is a counter such as `(f 1)`, `(f 2)`, `(f 3)`.
- A rule that only supplies an equality between existing expressions isn't seen to feed the match
  that needed it, since `[eq-expl]` lines aren't followed.
