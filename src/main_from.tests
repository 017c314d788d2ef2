// Runs `report --from` on examples, then on lines that it has to refuse, and then on every line.
import server/scenarios { CommandResult, run_command }
import ./main {
  every_kind, expect_output, refusal, run_on, tag_of, trace_file, traces, tree, with_tool,
}

test "--from leaves out an earlier proof's loops and rules" with scenarios {
  expect_output("report --from 100 - < second_proof.log", "second_proof", 1)
}

test "--from exits with 0 if every episode is over before its line" with scenarios {
  expect_output("report --from 54 - < loop_is_over.log", "loop_is_over", 0)
}

test "--from covers the use on its line, and orders rules by their covered uses" with scenarios {
  expect_output("report --from 44 - < two_plain_rules.log", "two_plain_rules", 0)
}

test "--from works with --rounds, and keeps line and branch numbers" with scenarios {
  expect_output("report --from 24 --rounds 3 - < done_again.log", "done_again", 1)
}

test "--from only names the rules of covered uses, and of the chain that leads to them"
    with scenarios {
  (line, output) = each((65, "shared_start"), (108, "shared_start.last_use"))
  expect_output("report --from {line} - < shared_start.log", output, 1)
}

// The last line of two_plain_rules.log is 64.
test "--from can be the first line or the last" with scenarios {
  with_tool(() => {
    expect run_command("report --from {each("1", "01", "+1")} two_plain_rules.log")
      == CommandResult {
        stdout: """
          From line 1: 0 earlier rule uses left out.

          No runaway episodes: no chain was found to repeat and grow for 5 rounds.

          Search
            1 branch: 1 still open, 0 with a conflict
            6 rule uses: 0 discarded, 0 repeating discarded work

          Most used rules
            uses  runaway  discarded  repeats  rule
               4        0          0        0  key_positive
               2        0          0        0  size_bounded

          """,
      }

    expect run_command("report --from 64 two_plain_rules.log") == CommandResult {
      stdout: """
        From line 64: 6 earlier rule uses left out.

        No runaway episodes: no chain was found to repeat and grow for 5 rounds.

        Search
          1 branch: 1 still open, 0 with a conflict
          0 rule uses: 0 discarded, 0 repeating discarded work

        """,
    }
  })
}

test "--from is refused past the last whole line, however far" with scenarios {
  line = each("65", "99999999999999999999")
  message = "line {line} is past the end of the trace, whose last whole line is 64"
  with_tool(() => {
    expect run_command("report --from {line} two_plain_rules.log") == refusal(message)
    expect run_on(trace_file("two_plain_rules.log") + "[push] 0", "report --from {line}")
      == refusal("line 65 is cut off, so it was left out\nlost: {message}")
  })
}

test "--from is refused unless it's a whole number from 1" with scenarios {
  with_tool(() => {
    for line in ["0", "00", "-1", "1.5", "1e1", "1,000", "x", "+", "++1", ""] {
      expect run_command("report --from={line} two_plain_rules.log")
        == refusal("--from: must be a whole number, and at least 1 (see --help)")
    }
  })
}

test "only report takes --from" with scenarios {
  command = each(
    "compare --from 1 two_plain_rules.log two_plain_rules.log",
    "branches --from 1 two_plain_rules.log",
    "ancestry --from 1 two_plain_rules.log 17",
  )
  with_tool(() => {
    expect run_command(command) == refusal("unknown option --from (see --help)")
  })
}

test "damage before --from's line is still refused or warned of" with scenarios {
  with_tool(() => {
    expect run_command("report - --from 3", input: "[mk-app] #1 a\nnoise\n[push] 0\n").stderr
      == "lost: skipped 1 unknown line, starting at line 2\n"
    expect run_command("report - --from 2", input: "[mk-app] #1 f #9\n[push] 0\n")
      == refusal("line 1: #9 hasn't been declared")
  })
}

test "after its first two lines, --from 1 gives the usual report and warnings" with scenarios {
  command = each("report -", "report - --rounds 3 --top 1")
  logs = traces.filter(((name, _)) => name.ends_with(".log")).map(((name, _)) => trace_file(name))
  with_tool(() => {
    for trace in logs + [tree, every_kind] {
      usual = run_command(command, input: trace)
      stdout = "From line 1: 0 earlier rule uses left out.\n\n{usual.stdout}"
      expect run_command("{command} --from 1", input: trace) == CommandResult { ..usual, stdout }
    }
  })
}

test "from any line, each use is either left out or covered" with scenarios {
  set_time_limit(120s)
  (trace, last_runaway) = each((tree, 327), (trace_file("second_proof.log")[..], 154))
  lines = trace.lines()
  with_tool(() => {
    for at in 0..lines.size {
      earlier = lines[..at].count(line => tag_of(line) == "[instance]")
      later = lines[at..].count(line => tag_of(line) == "[instance]")
      outcome = run_command("report - --from {at + 1}", input: trace)
      expect outcome.stdout.starts_with(
        "From line {at + 1}: {earlier.with_noun("earlier rule use")} "
      )
      expect outcome.stdout.contains("  {later.with_noun("rule use")}: ")
      expect outcome.exit_code == if at < last_runaway { 1 } else { 0 }
    }
  })
}
