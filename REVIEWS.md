# Reviews

## 2027-01-09, of commit 37a85e4
Three bugs, worst first. Every trace was made up, as there's no Z3 here.

### What I tried
- 6,000 random searches against a brute-force model of my own: `report` with and without `--from`,
  the length of `ancestry`'s chain, and `compare` with a renamed copy. The counts agreed. One search
  with several triggers had a long pattern that was missed. 12,000 damaged copies caused no panic.
- LINE at each edge and in odd spellings, huge `--rounds` and `--top`, CRLF, a byte order mark, a
  link, a folder, a compressed trace, a trace twice over, a report piped back in, and a full disk.
- Four shapes of a million uses, with `--from`: 2 to 7 seconds, and at most 1.4 GB.
- The gaps that README.md and NOTES.md name. Those that could hurt are listed last.

### Bug 1: a loop of four rules is missed, though only one of its triggers grows
Save this as loop.py, and run `python3 loop.py '(#4 #1)' | lost report -`.

```python
import sys
def use(rule, triggers, made, term):
    print(f"[mk-quant] #3 {rule} 1 #1\n[new-match] 0x{made} #3 #1 #1 ; {triggers}")
    print(f"[mk-app] #{made} {term}\n[instance] 0x{made} ; 1")
    print(f"[attach-enode] #{made} 1\n[end-of-instance]")
print("[mk-app] #1 c\n[mk-app] #2 big" + " #1" * 200)
print("[mk-app] #100 f #1\n[attach-enode] #1 0\n[attach-enode] #100 0")
for i in range(120):
    print(f"[mk-app] #4 n{i}\n[attach-enode] #4 0")
    use("side", f"#{100 + i}", 500 + i, "g #2 #4")
    use("ABCD"[i % 4], f"#{100 + i} #{500 + i} {sys.argv[1]}", 101 + i, f"f #{100 + i}")
```

A, B, C and D feed one another `(f c)`, `(f (f c))` and so on, for 30 rounds. Each match also has a
larger trigger of a fixed size, and an equality with a constant that's different each time.

- **Right answer:** `Loop 1: A, B, C, D`, behind 239 of 240 uses, and exit code 1. README.md says that
  a pattern of any length is found along a trigger "that grows from round to round". Neither of its
  exceptions applies: just one trigger grows, and the last round is 8 ancestors back.
- **What it did:** `No runaway episodes`, exit code 0, and no warning.
- With `'(#1 #1)'`, where the equality is always the same, the same chain is found. Comparing that
  trace with this one calls the loop `gone`.

### Bug 2: `--from` blames a rule that was only used before LINE
Save this as two.py, and run `python3 two.py | lost report --from 66 -`.

```python
def use(rule, trigger, made, symbol):
    print(f"[mk-quant] #3 {rule} 1 #1\n[new-match] 0x{made} #3 #1 #1 ; #{trigger}")
    print(f"[mk-app] #{made} {symbol} #{trigger}\n[instance] 0x{made} ; 1")
    print(f"[attach-enode] #{made} 1\n[end-of-instance]")
print("[mk-app] #1 c\n[mk-app] #2 f #1\n[attach-enode] #2 0")
use("A", 2, 10, "g")
for other in "BC":
    print("[push] 0")
    for i in range(9): use("A" if i % 2 else other, 10 + i, 11 + i, "g" if i % 2 else "f")
    if other == "B": print("[pop] 1 1")
```

Two proofs start from one use of A in the root. The first loops on A and B, and is popped at line
65. The second begins at line 66, and loops on A and C.

- **Right answer:** `Loop 1: A, C`. The ticket says "Episodes that are over before LINE aren't shown,
  and nor are rules that were only used before it." No use of B is covered, or feeds one that is.
- **What it did:** `Loop 1: A, B, C`, which sends the engineer to a rule of the proof that finished.
- README.md and NOTES.md do say that an episode keeps all its rules. But the open question there
  says that the ticket only hides episodes, and doesn't mention the second half of that sentence.

### Bug 3: different names are read as one, which shows a false loop
Five quantifiers with different bodies are each used once, in a chain on `(f c)`, `(f (f c))` and so
on. Their names are `r` and then one Latin-1 byte: E0, E1, E2, E8 and E9. Names that differ only in
their number of spaces, as `a b` and `a  b` do, give the same result. Both are likely to be rare.

- **Right answer:** `No runaway episodes` and exit code 0. A rule is the quantifiers that have the
  same name, so no rule repeats (rule 4 in NOTES.md).
- **What it did:** `Found 1 runaway episode, behind 5 of 5 rule uses`, exit code 1, and no warning.

### For the owner to decide
Each of these looks deliberate, or follows from a definition. I saw each, with no warning unless one
is mentioned. README.md doesn't list the first three.
- **A loop through a nested quantifier is missed.** `outer` matches `(f x)` and makes a quantifier,
  which matches a given term and makes `(f (f x))`. Thirty rounds get exit code 0, since making a
  quantifier doesn't count as feeding its uses.
- **A theory's step can cut a chain.** If a step with no triggers runs inside each use, and the use's
  product is attached during that step, a 30-round loop gets exit code 0. NOTES.md reads as if the
  open use would be the producer, but a test gives the product to the theory.
- **A name such as `old x#0` gets the trace refused,** with `x#0 hasn't been declared`.
- **`--from` can hide what a loop costs.** If a loop ends just before LINE and all 100 covered uses
  descend from it, the report is `No runaway episodes`. If they also descend from an earlier episode
  that's still shown, that one is `behind 1 of 101 rule uses (0%)`.
- **Many triggers are slow even where nothing grows.** A 5 MB trace of 1,000 uses of three rules,
  with a hundred triggers each, took 74 seconds. With thirty, 100,000 uses of seven took 14 seconds.
- **A loop of four rules with a second growing trigger is missed,** here after 30 rounds.
- **`compare` can take a new loop for an old one,** and exit with 0, if the two rules have different
  names of yours and differ only in a constant.
- **A helper that ends with no `[pop]`** cut a 40-round chain into pieces too short to report, with a
  warning and exit code 0. If it ended at its caller's level, there's no warning, the caller's branch
  stays open, and work that's done again isn't called a repeat. Lost `[pop]`s before a `[push] 0` do
  the same.
- **Made-up names** still give a false loop for five `k!1`s that differ in a constant, and hide one
  whose quantifier gets a new number each round.
- Already settled, and as README.md says: a counter, growth every other round, growth beside two
  arguments of over 10^18 symbols, and a rule that only supplies an equality.

## 2027-01-09, second review, of commit 2820493
Two more bugs, worst first. The code hasn't changed since the review above, so its three still
stand. Every trace was made up.

### What I tried
- 3,000 searches by a small matcher of my own, with random axioms, patterns of several terms,
  retreats and reused identifiers. I checked each episode's row against a brute-force model of
  patterns of up to eight uses, and `compare`'s departures against a run that lacked one axiom. No
  short pattern was undercounted, and the departures agreed. Of the 1,177 searches with a loop, 7
  got exit code 0, 192 had too few runaway uses and 2 were grouped differently, all with patterns of
  four or more. Eleven had more uses than the model, until it tried patterns of up to 13.
- A named pipe, `<(…)`, a pipe that stalls for two minutes, closed input and output, signals, a path
  that isn't UTF-8, and a file that's emptied, replaced or added to while it's read.
- Seven more shapes of a million uses, such as 200,000 loops, one loop of 100,000 rules and a
  million nested helpers. `report` took 4 to 16 seconds, and `compare` 8 to 27, in at most 1.9 GB.

### Bug 4: a lost `[attach-enode]` hides a loop, with no warning
Save this as back.py, and run `python3 back.py | sed 42d | lost report -`.

```python
def use(i, is_new):
    print(f"[new-match] 0x{i} #2 #1 #{10 + i} ; #{10 + i}")
    if is_new: print(f"[mk-app] #{11 + i} f #{10 + i}")
    print(f"[instance] 0x{i} ; 1\n[attach-enode] #{11 + i} 1\n[end-of-instance]")
print("[mk-app] #1 c\n[mk-quant] #2 A 1 #1\n[mk-app] #10 f #1\n[attach-enode] #10 0\n[push] 0")
for i in range(4): use(i, True)
print("[pop] 1 1\n[push] 0")
for i in range(8): use(i, i >= 4)
```

A runs for four rounds, and is popped. It then runs for eight, and its first four products come back
without being declared again. The whole trace gets `Loop 1: A` and exit code 1. Line 42 is the
second `[attach-enode] #14 1`.

- **Right answer:** a warning such as `found 1 trigger with no [attach-enode]`. The trace shows the
  damage, since a pattern matches #14, which left the search at the `[pop]` and never came back.
  Rule 6 in NOTES.md says that such damage "is never passed off as healthy", and README.md's list of
  damage that gets no warning doesn't have a lost `[attach-enode]`.
- **What it did:** `No runaway episodes`, exit code 0, and nothing on standard error.
- With `sed 47d`, which loses the next `[attach-enode]`, it does warn. NOTES.md's list of warnings
  only has a trigger that "was never attached", which is less than rule 6 asks for.

### Bug 5: two more loops are missed, though only one of their triggers grows
Save this as long.py, and run `python3 long.py AAAB same | lost report -`, and then the same with
`ABCD swap`.

```python
import sys
def use(rule, triggers, made, term):
    print(f"[mk-quant] #3 {rule} 1 #1\n[new-match] 0x{made} #3 #1 #1 ; {' '.join(triggers)}")
    print(f"[mk-app] #{made} {term}\n[instance] 0x{made} ; 1")
    print(f"[attach-enode] #{made} 1\n[end-of-instance]")
print("[mk-app] #1 c\n[mk-app] #2 big" + " #1" * 200)
print("[mk-app] #10 c\n[mk-app] #100 f #10 #1\n[attach-enode] #100 0")
for i, rule in enumerate(sys.argv[1] * 30):
    print(f"[mk-app] #4 n{i}")
    if i % 4 == 3: print(f"[mk-app] #{11 + i // 4} s #{10 + i // 4}")
    use("side", [f"#{100 + i}"], 500 + i, "f #2 #4")
    triggers = [f"#{100 + i}", f"#{500 + i}"]
    if sys.argv[2] == "swap" and i // 4 % 2: triggers.reverse()
    use(rule, triggers, 101 + i, f"f #{10 + (i + 1) // 4} #4")
```

Four uses make a round, and each of 30 rounds adds an `s` to the trigger that they pass on. Each
match also has a larger trigger of a fixed size. In `AAAB same`, one rule is used three times in a
round. In `ABCD swap`, the two triggers are listed in the other order in every other round.

- **Right answer:** one episode, behind 239 of 240 uses, and exit code 1, as `ABCD same` gets. As in
  bug 1, README.md promises a pattern of any length along a trigger "that grows from round to
  round", and neither of its exceptions applies.
- **What it did:** `No runaway episodes`, exit code 0, and no warning, for both.
- Unlike in bug 1, every round has the same function symbols, so mending that may not mend these.

### For the owner to decide
I saw each of these, with no warning. Each follows from a rule in NOTES.md or README.md.
- **Retreats can hide a loop of any length.** A chain of 40 uses gets exit code 0 if the prover
  retreats after every fourth, and attaches the last product again outside any use.
- **A loop through a theory is cut** if the theory's product is attached again outside any use.
  Thirty rounds got exit code 0, and were found without those lines.
- **Five different axioms of one theory are a loop.** `seq#0` to `seq#4`, each used once on a growing
  term, give `Loop 1: theory:seq` and exit code 1, much as five different `k!1`s once did.
- **A chain that grows at every use isn't reported if its rules come in an irregular order.** A
  million uses of two rules, in the order of the Fibonacci word, get exit code 0.
- **`compare` can call a loop `worse` when only the order changed.** Two loops of five uses swap
  places, and 100 uses descend from both. One goes from 5 to 105, and the exit code is 1.
- **`compare` can call a loop `old` when it has 200 times the rounds.** It went from 5 rounds to
  1,000, with 1,000 side effects in both traces, so its cost didn't double. The exit code is 0.
