import server/scenarios { CommandResult, run_command, write_file }
import ./logs { Log }

const tree: Str = embed "../examples/tree.log"
const every_kind: Str = embed "../examples/every_kind.log"
const traces = embed "../test/traces/"

fn trace_file(name: Str) -> Text {
  (_, contents) = traces.first_where(((file, _)) => file == name) else panic("there's no such file")
  contents.utf8_lossy()
}

// The command runs in a folder that has the files of test/traces.
fn with_tool(scene: fn()) {
  scenarios.run(main, autostart: false, () => {
    for (name, contents) in traces { write_file("./{name}", contents) }
    scene()
  })
}

// The output should be test/traces/NAME.out. As in a shell, a command can end with `< FILE`.
fn expect_output(command: Str, name: Str, exit_code: u8, stderr: Str = "") {
  (arguments, input) = command.cut_text(" < ")
  with_tool(() => {
    expect run_command(arguments, input: input.map(trace_file) else "")
      == CommandResult { exit_code, stdout: trace_file("{name}.out"), stderr }
  })
}

// Runs the command on a trace that the test has made, and gives it the file's name last.
fn run_on(trace: [u8], command: Str = "report --rounds 3") -> CommandResult {
  write_file("z3.log", trace)
  run_command("{command} z3.log")
}

fn refusal(message: Str) -> CommandResult {
  CommandResult { exit_code: 2, stderr: "lost: {message}\n" }
}

test "branches lists each branch with its uses and its fate" with scenarios {
  var log = Log.new()
  log.given(["a", "b", "c"])
  log.use("A", ["a"], [])
  log.guess("p a")
  log.use("A", ["b"], [])
  log.guess("q")
  log.use("A", ["c"], [])
  log.line("[conflict] #0")
  log.retreat(2)
  log.line("[push] 0")
  log.line("[assign] (not #0) decision axiom")
  log.use("A", ["c"], [])

  with_tool(() => {
    write_file("z3.log", log.text)
    expect run_command("branches z3.log") == CommandResult {
      stdout: """
        branch  parent  line  uses  repeats  subtree  outcome                    guess
             0       -     1     1        0        4  open                       -
             1       0    13     1        0        2  discarded at 25            (p a)
             2       1    19     1        0        1  conflict, discarded at 25  q
             3       0    26     1        1        1  open                       (not a)

        """,
    }
  })
}

test "a cut-off line and unknown lines are left out, with a warning" with scenarios {
  with_tool(() => {
    whole = run_command("branches -", input: "[mk-app] #1 a\r\n")
    expect run_command("branches -", input: "[mk-app] #1 a\n[new]\nnoise\n[push] 0")
      == CommandResult {
        stdout: whole.stdout,
        stderr: """
          lost: line 4 is cut off, so it was left out
          lost: skipped 2 unknown lines, starting at line 2

          """,
      }
  })
}

test "a trace that has lost the starts or the ends of its uses isn't healthy" with scenarios {
  var log = Log.new()
  log.given(["f a"])
  log.loop_for(5)

  with_tool(() => {
    expect run_command("report -", input: log.text.replace("[instance] 0x1 ; 1\n", ""))
      == refusal("line 9: this [end-of-instance] has no [instance] to end")
    expect run_command("report -", input: log.text.replace("[end-of-instance]\n", "")).stderr
      == "lost: found 10 rule uses with no [end-of-instance], starting at line 8\n"
  })
}

test "input that's missing, damaged or not a trace is refused" with scenarios {
  with_tool(() => {
    expect run_command("branches none") == refusal("none: no such file or folder")
    expect run_command("branches -", input: "[mk-app] #1 a\n[mk-app] #2 f #9\n")
      == refusal("line 2: #9 hasn't been declared")
    expect run_command("branches -", input: each("", "(assert false)\n"))
      == refusal("this isn't a Z3 trace, since it declares no expressions")
    expect run_command("branches").exit_code == 2
  })
}

test "ancestry shows the uses that led to one, and where each trigger came from" with scenarios {
  var log = Log.new()
  log.use("A", [], ["f a"])
  log.use("unrelated", ["f a"], ["h a"])
  log.guess("p")
  log.given(["c"])
  log.use("B", ["f a", "c"], ["g f a"])
  warning = "found 1 match with no triggers, starting at line 3"

  with_tool(() => {
    expect run_command("ancestry - 23", input: log.text) == CommandResult {
      stdout: """
        line  branch  rule  from  trigger
           6       0  A
          23       1  B        6  (f a)
                               -  c

        """,
      stderr: "lost: {warning}\n",
    }

    expect run_command("ancestry - 24", input: log.text)
      == refusal("{warning}\nlost: line 24 isn't an [instance] line, so it isn't a rule use")
  })
}

test "report exits with 1 if a chain has enough rounds to be runaway" with scenarios {
  var log = Log.new()
  log.loop_for(5)

  with_tool(() => {
    found = run_command("report -", input: log.text)
    expect found.exit_code == 1 and found.stdout.starts_with("Found 1 runaway episode,")

    quiet = run_command("report - --rounds 6", input: log.text)
    expect quiet.exit_code == 0 and quiet.stdout.starts_with("No runaway episodes")
    expect run_command("report - --rounds 2", input: log.text).exit_code == 2
  })
}

fn tag_of(line: Str) -> Str { line.cut(' ').0 }

test "a name that isn't UTF-8 is still read" with scenarios {
  with_tool(() => {
    (before, some(after)) = every_kind.cut_text("größer") else panic("it's the rule's name")
    outcome = run_on(concat([before, [0xf6], after]))
    expect outcome.stderr == "" and outcome.stdout.contains("Loop 1: \\xF6\n")
  })
}

test "a trace that's cut at any byte is reported on as far as its last whole line" with scenarios {
  set_time_limit(120s)
  line_break = each("\n", "\r\n")
  with_tool(() => {
    var kept = "", begun = 0, open_lines = List<Int>()
    for at, line in every_kind.lines() {
      whole = run_on(kept)
      if at < 2 {
        expect whole == refusal("this isn't a Z3 trace, since it declares no expressions")
      } else {
        // The use on line 36 completes the loop's third round.
        expect whole.exit_code == if at >= 36 { 1 } else { 0 }
        expect whole.stdout.contains("  {begun.with_noun("rule use")}: ")
        expect whole.stderr
          == if open_lines.first() is some(first) {
            count = open_lines.size.with_noun("rule use")
            "lost: found {count} with no [end-of-instance], starting at line {first}\n"
          } else {
            ""
          }
      }

      next = "{line}{line_break}"
      stderr = "lost: line {at + 1} is cut off, so it was left out\n{whole.stderr}"
      for size in 1..next.size {
        expect run_on(concat([kept, next.bytes[..size]])) == CommandResult { ..whole, stderr }
      }

      kept.add(next)
      if tag_of(line) == "[end-of-instance]" { _ = open_lines.pop() }
      if tag_of(line) == "[instance]" {
        begun += 1
        open_lines.push(at + 1)
      }
    }
  })
}

type Accident = lost | doubled | joined | halved | garbled

// Each line is followed by a blank one, which gives an accident room without moving other lines.
fn after_accident(lines: [Str], at: Size, accident: Accident) -> List<u8> {
  line = lines[at]
  next = lines.get(at + 1) else ""
  damaged: Text = match accident {
    :lost => "\n\n\n{next}\n"
    :doubled => "\n{line}\n{line}\n{next}\n"
    :joined => "\n{line}{next}\n\n\n"
    :halved => "\n{line.first_bytes(line.size / 2)}\n\n{next}\n"
    :garbled => "\n{line.replace("[", "(")}\n\n{next}\n"
  }

  concat([spaced(lines[..at]), damaged, spaced(lines[min(at + 2, lines.size)..])])
}

fn spaced(lines: [Str]) -> Text { lines.map(line => "\n{line}\n").join("") }

// The lines at which this accident changes the report, with no refusal and no warning.
fn unnoticed(trace: Str, accident: Accident) -> List<Text> {
  lines = trace.lines()
  healthy = run_on(spaced(lines))
  expect healthy.exit_code == 1 and healthy.stderr == ""

  var found = List<Text>()
  for at, line in lines {
    outcome = run_on(after_accident(lines, at, accident))
    expect outcome.exit_code <= 2 and outcome.stdout.is_empty() == (outcome.exit_code == 2)
    if outcome.stderr == "" and outcome != healthy { found.push("{at + 1} {tag_of(line)}") }
  }

  found
}

// What's left after each of the exceptions is a trace that a prover could have written: a number
// with no value, a retreat with no conflict, a last branch that's never left, or a helper solver.
test "a damaged line is refused, warned of or harmless" with scenarios {
  set_time_limit(120s)
  with_tool(() => {
    expect unnoticed(every_kind, :lost) == ["10 [attach-meaning]", "40 [conflict]", "41 [pop]"]
    expect unnoticed(every_kind, :doubled) == ["14 [push]"]
    expect unnoticed(tree, :lost) == ["242 [conflict]"]
    expect unnoticed(tree, :doubled) == ["170 [push]", "244 [push]"]

    for trace in [every_kind, tree] {
      for accident in [Accident.joined, :halved, :garbled] {
        expect unnoticed(trace, accident) == []
      }
    }
  })
}

// What's left is a constant's declaration, which a prover could have written.
test "a line that's cut or zeroed at any byte is refused, warned of or harmless" with scenarios {
  set_time_limit(120s)
  with_tool(() => {
    lines = every_kind.lines()
    healthy = run_on(spaced(lines))
    var missed = List<Text>()
    for at, line in lines {
      for size in 1..line.size {
        kept = line.bytes[..size]
        for damaged in [concat([kept]), concat([kept, [0], line.bytes[size + 1..]])] {
          outcome =
            run_on(concat([spaced(lines[..at]), "\n", damaged, "\n", spaced(lines[at + 1..])]))
          expect outcome.exit_code <= 2
          if outcome.stderr == "" and outcome != healthy {
            missed.push_unique(damaged.utf8_lossy().trim())
          }
        }
      }
    }

    expect missed == ["[mk-app] #8 f", "[mk-app] #9 f", "[mk-app] #11 f"]
  })
}

test "a trace that has lost every line of a kind that chains need isn't healthy" with scenarios {
  tag = each(
    "[mk-app]",
    "[mk-quant]",
    "[new-match]",
    "[instance]",
    "[attach-enode]",
    "[end-of-instance]",
    "[push]",
    "[pop]",
  )
  with_tool(() => {
    expect run_on(spaced(tree.lines().filter(line => tag_of(line) != tag))).stderr != ""
  })
}

test "a line that no prover could have written doesn't hide a loop in silence" with scenarios {
  (line, damaged, message) = each(
    ("#9 f #8", "#9 f #", "found 1 name with a broken identifier in it, starting at line 19"),
    ("#9 f #8", "#9 f\u{0}\u{0}8", "found 1 line with a zero byte, starting at line 19"),
    ("#8 ; #9", "#8 ;", "found 1 match with no triggers, starting at line 28"),
    ("[instance] 0xb ; 2", "[instance] 0", "found 1 rule use with no match, starting at line 30"),
    ("arith# ; #7", "ari", "line 22: this [inst-discovered] record has the wrong fields"),
  )
  with_tool(() => {
    expect run_on(every_kind.replace(line, damaged)).stderr == "lost: {message}\n"
  })
}

test "a short loop is reported in full, whichever triggers it runs through" with scenarios {
  name = each("larger_trigger", "two_rules", "three_rules")
  expect_output("report - < {name}.log", name, 1)
}

test "a long loop is reported in full, whatever its other triggers look like" with scenarios {
  name = each("changing_equality", "one_rule_thrice", "changing_order")
  expect_output("report - < {name}.log", name, 1)
}

test "a theory's step inside each use doesn't hide a loop, and can be part of one" with scenarios {
  expect_output("report - < inner_steps.log", "inner_steps", 1)
}

test "two triggers that take turns at being the larger aren't a loop" with scenarios {
  expect_output("report - < swapped_sizes.log", "swapped_sizes", 0)
}

test "different quantifiers that Z3 gave one name aren't a loop" with scenarios {
  expect_output("report - < five_quantifiers.log", "five_quantifiers", 0)
}

test "names that only differ in their spaces aren't a loop" with scenarios {
  expect_output("report - < spaced_names.log", "spaced_names", 0)
}

test "names that only differ in a byte that isn't UTF-8 aren't a loop" with scenarios {
  var trace = copy trace_file("spaced_names.log").bytes, expected = trace_file("spaced_names.out")
  for at, (byte, shown) in [(0xe0, "E0"), (0xe1, "E1"), (0xe2, "E2"), (0xe8, "E8"), (0xe9, "E9")] {
    name = "a{" ".repeat(at + 1)}b"
    trace = trace.replace(name, ['r', u8(byte)])
    expected = expected.replace(name, "r\\x{shown}")
  }

  with_tool(() => {
    expect run_on(trace, "report") == CommandResult { stdout: expected }
  })
}

// Parts of a name that could be taken for one another, and how each is shown.
const name_parts: List<(List<u8>, Text)> = [
  ([], ""),
  ([' '], " "),
  ([' ', ' '], "  "),
  (['\t'], "\u{fffd}"),
  ([0xe8], `\xE8`),
  ([0xe9], `\xE9`),
  ([0xe2, 0x82], `\xE2\x82`),
  ([0xc3, 0xa9], "é"),
  ([0xef, 0xbf, 0xbd], "\u{fffd}"),
  (['\\', 'x', 'E', '9'], `\xE9`),
  (['\\'], `\`),
]

type NamePart = Int where 0 <= it < 11

fn name_of(parts: [NamePart]) -> List<u8> {
  concat(["r", parts.flat_map(part => name_parts[part].0), "z"])
}

// Each use has the next of these rules and functions, and feeds the next a larger term.
fn named_chain(rules: [List<u8>], functions: [List<u8>]) -> List<u8> {
  var trace = concat(["[mk-app] #1 a\n[mk-app] #2 ", functions[0], " #1\n[attach-enode] #2 0\n"])
  for at, rule in rules {
    trace.append(concat(["[mk-quant] #3 ", rule, " 1 #1\n[new-match] 0x1 #3 #1 #1 ; #2\n"]))
    trace.append(concat(["[mk-app] #2 ", functions[(at + 1) % functions.size], " #2\n"]))
    trace.extend("[instance] 0x1\n[attach-enode] #2 1\n[end-of-instance]\n")
  }

  trace
}

test "two names are the same just if their bytes are, and are shown as written" (
  left: NamePart,
  first: NamePart,
  second: NamePart,
) with scenarios {
  name = name_of([left, first])
  other = name_of([left, second])
  shown = "r{name_parts[left].1}{name_parts[first].1}z"
  with_tool(() => {
    alike = run_on(named_chain([name, name, name], [name]))
    expect alike.stdout.contains("Loop 1: {shown}\n") and alike.stdout.contains("({shown} a)\n")

    code = if name == other { 1 } else { 0 }
    expect run_on(named_chain([name, other, name], [name])).exit_code == code
    expect run_on(named_chain([name, name, name], [name, other])).exit_code == code

    // The quantifiers have different shapes, so only their names can pair them.
    write_file("old.log", named_chain([name], [name]).replace(" 1 #1\n", " 1 #1 #1\n"))
    write_file("new.log", named_chain([other], [name]))
    expect run_command("compare old.log new.log").stdout.contains("new rule") == (name != other)
  })
}

test "a nested quantifier that's declared anew with other values is one rule" with scenarios {
  expect_output("report - < nested_quantifier.log", "nested_quantifier", 1)
}

test "ancestry tells rules apart as report does, though only one is in its chain" with scenarios {
  with_tool(() => {
    expect run_command("ancestry - 26", input: trace_file("nested_quantifier.log")).stdout == """
      line  branch  rule    from  trigger
        26       0  k!7@22     -  (f x)

      """
  })
}

test "helper solvers that end with no [pop] are discarded, with a warning" with scenarios {
  warning = "lost: found 3 helper solvers that ended with no [pop], starting at line 20\n"
  expect_output("branches - < ended_helpers.log", "ended_helpers", 0, warning)
}

test "a trigger that left the search and never came back gets a warning" with scenarios {
  warning = "lost: found 1 trigger with no [attach-enode], starting at line 50\n"
  expect_output("report - < lost_attachment.log", "lost_attachment", 0, warning)
}

test "a level that fits no solver is refused" with scenarios {
  trace = "[mk-app] #1 true\n[push] 0\n[push] 1\n[push] 2\n[push] 0\n[pop] 1 2\n"
  with_tool(() => {
    expect run_command("branches -", input: trace)
      == refusal("line 6: the log is at level 2 here, but was at level 1")
  })
}

test "--from leaves out an earlier proof's loops and rules" with scenarios {
  expect_output("report --from 100 - < second_proof.log", "second_proof", 1)
}

test "--from exits with 0 if every episode is over before its line" with scenarios {
  expect_output("report --from 54 - < loop_is_over.log", "loop_is_over", 0)
}

test "--from covers the use on its line, and orders rules by their covered uses" with scenarios {
  expect_output("report --from 44 - < two_plain_rules.log", "two_plain_rules", 0)
}

test "--from works with --rounds, and keeps line and branch numbers" with scenarios {
  expect_output("report --from 24 --rounds 3 - < done_again.log", "done_again", 1)
}

test "--from only names the rules of covered uses, and of the chain that leads to them"
    with scenarios {
  (line, output) = each((65, "shared_start"), (108, "shared_start.last_use"))
  expect_output("report --from {line} - < shared_start.log", output, 1)
}

test "--from can be the first line or the last" with scenarios {
  with_tool(() => {
    expect run_command("report --from {each("1", "01", "+1")} two_plain_rules.log")
      == CommandResult {
        stdout: """
          From line 1: 0 earlier rule uses left out.

          No runaway episodes: no chain was found to repeat and grow for 5 rounds.

          Search
            1 branch: 1 still open, 0 with a conflict
            6 rule uses: 0 discarded, 0 repeating discarded work

          Most used rules
            uses  runaway  discarded  repeats  rule
               4        0          0        0  key_positive
               2        0          0        0  size_bounded

          """,
      }

    expect run_command("report --from 64 two_plain_rules.log") == CommandResult {
      stdout: """
        From line 64: 6 earlier rule uses left out.

        No runaway episodes: no chain was found to repeat and grow for 5 rounds.

        Search
          1 branch: 1 still open, 0 with a conflict
          0 rule uses: 0 discarded, 0 repeating discarded work

        """,
    }
  })
}

test "--from is refused past the last whole line, however far" with scenarios {
  line = each("65", "99999999999999999999")
  message = "line {line} is past the end of the trace, whose last whole line is 64"
  with_tool(() => {
    expect run_command("report --from {line} two_plain_rules.log") == refusal(message)
    expect run_on(trace_file("two_plain_rules.log") + "[push] 0", "report --from {line}")
      == refusal("line 65 is cut off, so it was left out\nlost: {message}")
  })
}

test "--from is refused unless it's a whole number from 1" with scenarios {
  with_tool(() => {
    for line in ["0", "00", "-1", "1.5", "1e1", "1,000", "x", "+", "++1", ""] {
      expect run_command("report --from={line} two_plain_rules.log")
        == refusal("--from: must be a whole number, and at least 1 (see --help)")
    }
  })
}

test "after its first two lines, --from 1 gives the usual report and warnings" with scenarios {
  command = each("report -", "report - --rounds 3 --top 1")
  logs = traces.filter(((name, _)) => name.ends_with(".log")).map(((name, _)) => trace_file(name))
  with_tool(() => {
    for trace in logs + [tree, every_kind] {
      usual = run_command(command, input: trace)
      stdout = "From line 1: 0 earlier rule uses left out.\n\n{usual.stdout}"
      expect run_command("{command} --from 1", input: trace) == CommandResult { ..usual, stdout }
    }
  })
}

test "from any line, each use is either left out or covered" with scenarios {
  set_time_limit(120s)
  (trace, last_runaway) = each((tree, 327), (trace_file("second_proof.log")[..], 154))
  lines = trace.lines()
  with_tool(() => {
    for at in 0..lines.size {
      earlier = lines[..at].count(line => tag_of(line) == "[instance]")
      later = lines[at..].count(line => tag_of(line) == "[instance]")
      outcome = run_command("report - --from {at + 1}", input: trace)
      expect outcome.stdout.starts_with(
        "From line {at + 1}: {earlier.with_noun("earlier rule use")} "
      )
      expect outcome.stdout.contains("  {later.with_noun("rule use")}: ")
      expect outcome.exit_code == if at < last_runaway { 1 } else { 0 }
    }
  })
}

test "damage before --from's line is still refused or warned of" with scenarios {
  with_tool(() => {
    expect run_command("report - --from 3", input: "[mk-app] #1 a\nnoise\n[push] 0\n").stderr
      == "lost: skipped 1 unknown line, starting at line 2\n"
    expect run_command("report - --from 2", input: "[mk-app] #1 f #9\n[push] 0\n")
      == refusal("line 1: #9 hasn't been declared")
  })
}

test "only report takes --from" with scenarios {
  command = each(
    "compare --from 1 two_plain_rules.log two_plain_rules.log",
    "branches --from 1 two_plain_rules.log",
    "ancestry --from 1 two_plain_rules.log 17",
  )
  with_tool(() => {
    expect run_command(command) == refusal("unknown option --from (see --help)")
  })
}

test "a loop whose made-up name was renumbered is old" with scenarios {
  operands = each(
    "renumbered.before.log renumbered.after.log",
    "- renumbered.after.log < renumbered.before.log",
  )
  expect_output("compare {operands}", "renumbered", 0)
}

test "a loop that has doubled is worse, and the rules that changed are listed" with scenarios {
  expect_output("compare --rounds 3 worse_loop.before.log worse_loop.after.log", "worse_loop", 1)
}

test "a rule that's fed in a new way departs" with scenarios {
  expect_output("compare newly_fed.before.log newly_fed.after.log", "newly_fed", 0)
}

test "a use is charged to the earliest departure behind it, even if it's discarded" with scenarios {
  expect_output("compare two_departures.before.log two_departures.after.log", "two_departures", 0)
}

test "a new lemma is charged with the loop that it sets off" with scenarios {
  expect_output("compare new_lemma.before.log new_lemma.after.log", "new_lemma", 1)
}

test "rules that an edit renamed are compared with their partners" with scenarios {
  expect_output("compare renamed.before.log renamed.after.log", "renamed", 0)
}

test "--top limits each of a comparison's tables, but not its totals" with scenarios {
  warning = "lost: top_one.after.log: line 61 is cut off, so it was left out\n"
  expect_output(
    "compare --rounds 3 --top 1 - top_one.after.log < top_one.before.log",
    "top_one",
    1,
    warning,
  )
}

test "compare says which trace it refuses" with scenarios {
  (bad, message) = each(
    (
      "[tool-version] Z3 4.12.2\n[mk-app] #1 true\n[attach-enode] #2 0\n",
      "line 3: #2 hasn't been declared",
    ),
    ("", "this isn't a Z3 trace, since it declares no expressions"),
  )
  with_tool(() => {
    write_file("old.log", bad)
    write_file("new.log", trace_file("renumbered.before.log"))
    for operands in ["old.log new.log", "new.log old.log", "old.log none"] {
      expect run_command("compare {operands}") == refusal("old.log: {message}")
    }

    expect run_command("compare new.log -", input: bad) == refusal("-: {message}")
    expect run_command("compare new.log none") == refusal("none: no such file or folder")
  })
}

test "compare says which trace it warns of" with scenarios {
  with_tool(() => {
    write_file("old.log", "[mk-app] #1 a\nnoise\n")
    expect run_command("compare old.log -", input: "[mk-app] #1 a\n[push") == CommandResult {
      stdout: "Loops: 0 new, 0 worse, 0 old, 0 gone\nRule uses: 0 → 0\nRepeats: 0 → 0\n",
      stderr: """
        lost: old.log: skipped 1 unknown line, starting at line 2
        lost: -: line 2 is cut off, so it was left out

        """,
    }
  })
}

test "compare can't read both traces from standard input" with scenarios {
  with_tool(() => {
    expect run_command("compare - -", input: tree)
      == refusal("only one of the two traces can be standard input")
  })
}
