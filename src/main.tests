// Runs the commands on single examples. Damage, odd names, `--from` and `compare` each have a
// main_*.tests of their own, which shares the helpers here.
import server/scenarios { CommandResult, run_command, write_file }
import ./logs { Log }

pub const tree: Str = embed "../examples/tree.log"
pub const every_kind: Str = embed "../examples/every_kind.log"
pub const traces = embed "../test/traces/"

pub fn trace_file(name: Str) -> Text {
  (_, contents) = traces.first_where(((file, _)) => file == name) else panic("there's no such file")
  contents.utf8_lossy()
}

// The command runs in a folder that has the files of test/traces.
pub fn with_tool(scene: fn()) {
  scenarios.run(main, autostart: false, () => {
    for (name, contents) in traces { write_file("./{name}", contents) }
    scene()
  })
}

// The output should be test/traces/NAME.out. As in a shell, a command can end with `< FILE`.
pub fn expect_output(command: Str, name: Str, exit_code: u8, stderr: Str = "") {
  (arguments, input) = command.cut_text(" < ")
  with_tool(() => {
    expect run_command(arguments, input: input.map(trace_file) else "")
      == CommandResult { exit_code, stdout: trace_file("{name}.out"), stderr }
  })
}

// Runs the command on a trace that the test has made, and gives it the file's name last.
pub fn run_on(trace: [u8], command: Str = "report --rounds 3") -> CommandResult {
  write_file("z3.log", trace)
  run_command("{command} z3.log")
}

pub fn refusal(message: Str) -> CommandResult {
  CommandResult { exit_code: 2, stderr: "lost: {message}\n" }
}

pub fn tag_of(line: Str) -> Str { line.cut(' ').0 }

// `report`

test "report exits with 1 if a chain has enough rounds to be runaway" with scenarios {
  var log = Log.new()
  log.loop_for(5)

  with_tool(() => {
    found = run_command("report -", input: log.text)
    expect found.exit_code == 1 and found.stdout.starts_with("Found 1 runaway episode,")

    quiet = run_command("report - --rounds 6", input: log.text)
    expect quiet.exit_code == 0 and quiet.stdout.starts_with("No runaway episodes")
    expect run_command("report - --rounds 2", input: log.text).exit_code == 2
  })
}

test "a short loop is reported in full, whichever triggers it runs through" with scenarios {
  name = each("larger_trigger", "two_rules", "three_rules")
  expect_output("report - < {name}.log", name, 1)
}

test "a long loop is reported in full, whatever its other triggers look like" with scenarios {
  name = each("changing_equality", "one_rule_thrice", "changing_order")
  expect_output("report - < {name}.log", name, 1)
}

test "a theory's step inside each use doesn't hide a loop, and can be part of one" with scenarios {
  expect_output("report - < inner_steps.log", "inner_steps", 1)
}

test "two triggers that take turns at being the larger aren't a loop" with scenarios {
  expect_output("report - < swapped_sizes.log", "swapped_sizes", 0)
}

test "different quantifiers that Z3 gave one name aren't a loop" with scenarios {
  expect_output("report - < five_quantifiers.log", "five_quantifiers", 0)
}

test "a nested quantifier that's declared anew with other values is one rule" with scenarios {
  expect_output("report - < nested_quantifier.log", "nested_quantifier", 1)
}

test "a long loop can be found though a second trigger grows" with scenarios {
  expect_output("report --rounds 3 second_growing.log", "second_growing", 1)
}

test "a size past 10^18 is only shown to be that large" with scenarios {
  expect_output("report doubling.log", "doubling", 1)
}

test "a theory's steps are repeats if they name the same work" with scenarios {
  expect_output("report repeated_steps.log", "repeated_steps", 0)
}

test "--top limits a report's loops and each of its tables, but not its totals" with scenarios {
  expect_output("report --rounds 3 --top 1 top_loop.log", "top_loop", 1)
}

// `branches`

test "branches lists each branch with its uses and its fate" with scenarios {
  var log = Log.new()
  log.given(["a", "b", "c"])
  log.use("A", ["a"], [])
  log.guess("p a")
  log.use("A", ["b"], [])
  log.guess("q")
  log.use("A", ["c"], [])
  log.line("[conflict] #0")
  log.retreat(2)
  log.line("[push] 0")
  log.line("[assign] (not #0) decision axiom")
  log.use("A", ["c"], [])

  with_tool(() => {
    write_file("z3.log", log.text)
    expect run_command("branches z3.log") == CommandResult {
      stdout: """
        branch  parent  line  uses  repeats  subtree  outcome                    guess
             0       -     1     1        0        4  open                       -
             1       0    13     1        0        2  discarded at 25            (p a)
             2       1    19     1        0        1  conflict, discarded at 25  q
             3       0    26     1        1        1  open                       (not a)

        """,
    }
  })
}

test "branches shows guesses, and counts repeats in the branch that made them" with scenarios {
  expect_output("branches guesses.log", "guesses", 0)
}

// `ancestry`

test "ancestry shows the uses that led to one, and where each trigger came from" with scenarios {
  var log = Log.new()
  log.use("A", [], ["f a"])
  log.use("unrelated", ["f a"], ["h a"])
  log.guess("p")
  log.given(["c"])
  log.use("B", ["f a", "c"], ["g f a"])
  warning = "found 1 match with no triggers, starting at line 3"

  with_tool(() => {
    expect run_command("ancestry - 23", input: log.text) == CommandResult {
      stdout: """
        line  branch  rule  from  trigger
           6       0  A
          23       1  B        6  (f a)
                               -  c

        """,
      stderr: "lost: {warning}\n",
    }

    expect run_command("ancestry - 24", input: log.text)
      == refusal("{warning}\nlost: line 24 isn't an [instance] line, so it isn't a rule use")
  })
}

test "ancestry tells rules apart as report does, though only one is in its chain" with scenarios {
  with_tool(() => {
    expect run_command("ancestry - 26", input: trace_file("nested_quantifier.log")).stdout == """
      line  branch  rule    from  trigger
        26       0  k!7@22     -  (f x)

      """
  })
}

test "ancestry follows the longest chain, even through a theory's step" with scenarios {
  expect_output("ancestry through_theory.log 45", "through_theory", 0)
}

test "ancestry refuses the line of a use's match" with scenarios {
  with_tool(() => {
    expect run_command("ancestry through_theory.log 44")
      == refusal("line 44 isn't an [instance] line, so it isn't a rule use")
  })
}

// Warnings and refusals

test "a trace that's cut off inside a use still counts that use" with scenarios {
  warnings = """
    lost: line 48 is cut off, so it was left out
    lost: found 1 rule use with no [end-of-instance], starting at line 47

    """
  expect_output("report cut_in_use.log", "cut_in_use", 1, warnings)
}

test "a cut-off line and unknown lines are left out, with a warning" with scenarios {
  with_tool(() => {
    whole = run_command("branches -", input: "[mk-app] #1 a\r\n")
    expect run_command("branches -", input: "[mk-app] #1 a\n[new]\nnoise\n[push] 0")
      == CommandResult {
        stdout: whole.stdout,
        stderr: """
          lost: line 4 is cut off, so it was left out
          lost: skipped 2 unknown lines, starting at line 2

          """,
      }
  })
}

test "helper solvers that end with no [pop] are discarded, with a warning" with scenarios {
  warning = "lost: found 3 helper solvers that ended with no [pop], starting at line 20\n"
  expect_output("branches - < ended_helpers.log", "ended_helpers", 0, warning)
}

test "a trigger that left the search and never came back gets a warning" with scenarios {
  warning = "lost: found 1 trigger with no [attach-enode], starting at line 50\n"
  expect_output("report - < lost_attachment.log", "lost_attachment", 0, warning)
}

test "input that's missing, damaged or not a trace is refused" with scenarios {
  with_tool(() => {
    expect run_command("branches none") == refusal("none: no such file or folder")
    expect run_command("branches -", input: "[mk-app] #1 a\n[mk-app] #2 f #9\n")
      == refusal("line 2: #9 hasn't been declared")
    expect run_command("branches -", input: each("", "(assert false)\n"))
      == refusal("this isn't a Z3 trace, since it declares no expressions")
    expect run_command("branches").exit_code == 2
  })
}

test "a level that fits no solver is refused" with scenarios {
  trace = "[mk-app] #1 true\n[push] 0\n[push] 1\n[push] 2\n[push] 0\n[pop] 1 2\n"
  with_tool(() => {
    expect run_command("branches -", input: trace)
      == refusal("line 6: the log is at level 2 here, but was at level 1")
  })
}
