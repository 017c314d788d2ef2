import server/scenarios { CommandResult, run_command, write_file }
import ./logs { Log }

fn with_tool(scene: fn()) { scenarios.run(main, autostart: false, scene) }

fn refusal(message: Str) -> CommandResult {
  CommandResult { exit_code: 2, stderr: "lost: {message}\n" }
}

test "branches lists each branch with its uses and its fate" with scenarios {
  var log = Log.new()
  log.given(["a", "b", "c"])
  log.use("A", ["a"], [])
  log.guess("p a")
  log.use("A", ["b"], [])
  log.guess("q")
  log.use("A", ["c"], [])
  log.line("[conflict] #0")
  log.retreat(2)
  log.line("[push] 0")
  log.line("[assign] (not #0) decision axiom")
  log.use("A", ["c"], [])

  with_tool(() => {
    write_file("z3.log", log.text)
    expect run_command("branches z3.log") == CommandResult {
      stdout: """
        branch  parent  line  uses  repeats  subtree  outcome                    guess
             0       -     1     1        0        4  open                       -
             1       0    13     1        0        2  discarded at 25            (p a)
             2       1    19     1        0        1  conflict, discarded at 25  q
             3       0    26     1        1        1  open                       (not a)

        """,
    }
  })
}

test "a cut-off line and unknown lines are left out, with a warning" with scenarios {
  with_tool(() => {
    whole = run_command("branches -", input: "[mk-app] #1 a\r\n")
    expect run_command("branches -", input: "[mk-app] #1 a\n[new]\nnoise\n[push] 0")
      == CommandResult {
        stdout: whole.stdout,
        stderr: """
          lost: line 4 is cut off, so it was left out
          lost: skipped 2 unknown lines, starting at line 2

          """,
      }
  })
}

test "a trace that has lost the starts or the ends of its uses isn't healthy" with scenarios {
  var log = Log.new()
  log.given(["f a"])
  log.loop_for(5)

  with_tool(() => {
    expect run_command("report -", input: log.text.replace("[instance] 0x1 ; 1\n", ""))
      == refusal("line 9: this [end-of-instance] has no [instance] to end")
    expect run_command("report -", input: log.text.replace("[end-of-instance]\n", "")).stderr
      == "lost: found 10 rule uses with no [end-of-instance], starting at line 8\n"
  })
}

test "input that's missing, damaged or not a trace is refused" with scenarios {
  with_tool(() => {
    expect run_command("branches none") == refusal("none: no such file or folder")
    expect run_command("branches -", input: "[mk-app] #1 a\n[mk-app] #2 f #9\n")
      == refusal("line 2: #9 hasn't been declared")
    expect run_command("branches -", input: each("", "(assert false)\n"))
      == refusal("this isn't a Z3 trace, since it declares no expressions")
    expect run_command("branches").exit_code == 2
  })
}

test "ancestry shows the uses that led to one, and where each trigger came from" with scenarios {
  var log = Log.new()
  log.use("A", [], ["f a"])
  log.use("unrelated", ["f a"], ["h a"])
  log.guess("p")
  log.given(["c"])
  log.use("B", ["f a", "c"], ["g f a"])

  with_tool(() => {
    expect run_command("ancestry - 23", input: log.text) == CommandResult {
      stdout: """
        line  branch  rule  from  trigger
           6       0  A
          23       1  B        6  (f a)
                               -  c

        """,
    }

    expect run_command("ancestry - 24", input: log.text)
      == refusal("line 24 isn't an [instance] line, so it isn't a rule use")
  })
}

test "report exits with 1 if a chain has enough rounds to be runaway" with scenarios {
  var log = Log.new()
  log.loop_for(5)

  with_tool(() => {
    found = run_command("report -", input: log.text)
    expect found.exit_code == 1 and found.stdout.starts_with("Found 1 runaway episode,")

    quiet = run_command("report - --rounds 6", input: log.text)
    expect quiet.exit_code == 0 and quiet.stdout.starts_with("No runaway episodes")
    expect run_command("report - --rounds 2", input: log.text).exit_code == 2
  })
}
