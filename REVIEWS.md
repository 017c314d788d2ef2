# Reviews

## 2027-01-09, of commit 37a85e4
Three bugs, worst first. Every trace was made up, as there's no Z3 here.

### What I tried
- 6,000 random searches against a brute-force model of my own: `report` with and without `--from`,
  the length of `ancestry`'s chain, and `compare` with a renamed copy. The counts agreed. One search
  with several triggers had a long pattern that was missed. 12,000 damaged copies caused no panic.
- LINE at each edge and in odd spellings, huge `--rounds` and `--top`, CRLF, a byte order mark, a
  link, a folder, a compressed trace, a trace twice over, a report piped back in, and a full disk.
- Four shapes of a million uses, with `--from`: 2 to 7 seconds, and at most 1.4 GB.
- The gaps that README.md and NOTES.md name. Those that could hurt are listed last.

### Bug 1: a loop of four rules is missed, though only one of its triggers grows
Save this as loop.py, and run `python3 loop.py '(#4 #1)' | lost report -`.

```python
import sys
def use(rule, triggers, made, term):
    print(f"[mk-quant] #3 {rule} 1 #1\n[new-match] 0x{made} #3 #1 #1 ; {triggers}")
    print(f"[mk-app] #{made} {term}\n[instance] 0x{made} ; 1")
    print(f"[attach-enode] #{made} 1\n[end-of-instance]")
print("[mk-app] #1 c\n[mk-app] #2 big" + " #1" * 200)
print("[mk-app] #100 f #1\n[attach-enode] #1 0\n[attach-enode] #100 0")
for i in range(120):
    print(f"[mk-app] #4 n{i}\n[attach-enode] #4 0")
    use("side", f"#{100 + i}", 500 + i, "g #2 #4")
    use("ABCD"[i % 4], f"#{100 + i} #{500 + i} {sys.argv[1]}", 101 + i, f"f #{100 + i}")
```

A, B, C and D feed one another `(f c)`, `(f (f c))` and so on, for 30 rounds. Each match also has a
larger trigger of a fixed size, and an equality with a constant that's different each time.

- **Right answer:** `Loop 1: A, B, C, D`, behind 239 of 240 uses, and exit code 1. README.md says that
  a pattern of any length is found along a trigger "that grows from round to round". Neither of its
  exceptions applies: just one trigger grows, and the last round is 8 ancestors back.
- **What it did:** `No runaway episodes`, exit code 0, and no warning.
- With `'(#1 #1)'`, where the equality is always the same, the same chain is found. Comparing that
  trace with this one calls the loop `gone`.

### Bug 2: `--from` blames a rule that was only used before LINE
Save this as two.py, and run `python3 two.py | lost report --from 66 -`.

```python
def use(rule, trigger, made, symbol):
    print(f"[mk-quant] #3 {rule} 1 #1\n[new-match] 0x{made} #3 #1 #1 ; #{trigger}")
    print(f"[mk-app] #{made} {symbol} #{trigger}\n[instance] 0x{made} ; 1")
    print(f"[attach-enode] #{made} 1\n[end-of-instance]")
print("[mk-app] #1 c\n[mk-app] #2 f #1\n[attach-enode] #2 0")
use("A", 2, 10, "g")
for other in "BC":
    print("[push] 0")
    for i in range(9): use("A" if i % 2 else other, 10 + i, 11 + i, "g" if i % 2 else "f")
    if other == "B": print("[pop] 1 1")
```

Two proofs start from one use of A in the root. The first loops on A and B, and is popped at line
65. The second begins at line 66, and loops on A and C.

- **Right answer:** `Loop 1: A, C`. The ticket says "Episodes that are over before LINE aren't shown,
  and nor are rules that were only used before it." No use of B is covered, or feeds one that is.
- **What it did:** `Loop 1: A, B, C`, which sends the engineer to a rule of the proof that finished.
- README.md and NOTES.md do say that an episode keeps all its rules. But the open question there
  says that the ticket only hides episodes, and doesn't mention the second half of that sentence.

### Bug 3: different names are read as one, which shows a false loop
Five quantifiers with different bodies are each used once, in a chain on `(f c)`, `(f (f c))` and so
on. Their names are `r` and then one Latin-1 byte: E0, E1, E2, E8 and E9. Names that differ only in
their number of spaces, as `a b` and `a  b` do, give the same result. Both are likely to be rare.

- **Right answer:** `No runaway episodes` and exit code 0. A rule is the quantifiers that have the
  same name, so no rule repeats (rule 4 in NOTES.md).
- **What it did:** `Found 1 runaway episode, behind 5 of 5 rule uses`, exit code 1, and no warning.

### For the owner to decide
Each of these looks deliberate, or follows from a definition. I saw each, with no warning unless one
is mentioned. README.md doesn't list the first three.
- **A loop through a nested quantifier is missed.** `outer` matches `(f x)` and makes a quantifier,
  which matches a given term and makes `(f (f x))`. Thirty rounds get exit code 0, since making a
  quantifier doesn't count as feeding its uses.
- **A theory's step can cut a chain.** If a step with no triggers runs inside each use, and the use's
  product is attached during that step, a 30-round loop gets exit code 0. NOTES.md reads as if the
  open use would be the producer, but a test gives the product to the theory.
- **A name such as `old x#0` gets the trace refused,** with `x#0 hasn't been declared`.
- **`--from` can hide what a loop costs.** If a loop ends just before LINE and all 100 covered uses
  descend from it, the report is `No runaway episodes`. If they also descend from an earlier episode
  that's still shown, that one is `behind 1 of 101 rule uses (0%)`.
- **Many triggers are slow even where nothing grows.** A 5 MB trace of 1,000 uses of three rules,
  with a hundred triggers each, took 74 seconds. With thirty, 100,000 uses of seven took 14 seconds.
- **A loop of four rules with a second growing trigger is missed,** here after 30 rounds.
- **`compare` can take a new loop for an old one,** and exit with 0, if the two rules have different
  names of yours and differ only in a constant.
- **A helper that ends with no `[pop]`** cut a 40-round chain into pieces too short to report, with a
  warning and exit code 0. If it ended at its caller's level, there's no warning, the caller's branch
  stays open, and work that's done again isn't called a repeat. Lost `[pop]`s before a `[push] 0` do
  the same.
- **Made-up names** still give a false loop for five `k!1`s that differ in a constant, and hide one
  whose quantifier gets a new number each round.
- Already settled, and as README.md says: a counter, growth every other round, growth beside two
  arguments of over 10^18 symbols, and a rule that only supplies an equality.
