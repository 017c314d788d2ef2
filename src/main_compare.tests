// Runs `compare` on examples. comparison.tests checks its output against a model.
import server/scenarios { CommandResult, run_command, write_file }
import ./main { expect_output, refusal, trace_file, tree, with_tool }

test "a loop whose made-up name was renumbered is old" with scenarios {
  operands = each(
    "renumbered.before.log renumbered.after.log",
    "- renumbered.after.log < renumbered.before.log",
  )
  expect_output("compare {operands}", "renumbered", 0)
}

test "a loop that has doubled is worse, and the rules that changed are listed" with scenarios {
  expect_output("compare --rounds 3 worse_loop.before.log worse_loop.after.log", "worse_loop", 1)
}

test "a rule that's fed in a new way departs" with scenarios {
  expect_output("compare newly_fed.before.log newly_fed.after.log", "newly_fed", 0)
}

test "a use is charged to the earliest departure behind it, even if it's discarded" with scenarios {
  expect_output("compare two_departures.before.log two_departures.after.log", "two_departures", 0)
}

test "a new lemma is charged with the loop that it sets off" with scenarios {
  expect_output("compare new_lemma.before.log new_lemma.after.log", "new_lemma", 1)
}

test "rules that an edit renamed are compared with their partners" with scenarios {
  expect_output("compare renamed.before.log renamed.after.log", "renamed", 0)
}

test "--top limits each of a comparison's tables, but not its totals" with scenarios {
  warning = "lost: top_one.after.log: line 61 is cut off, so it was left out\n"
  expect_output(
    "compare --rounds 3 --top 1 - top_one.after.log < top_one.before.log",
    "top_one",
    1,
    warning,
  )
}

test "compare says which trace it refuses" with scenarios {
  (bad, message) = each(
    (
      "[tool-version] Z3 4.12.2\n[mk-app] #1 true\n[attach-enode] #2 0\n",
      "line 3: #2 hasn't been declared",
    ),
    ("", "this isn't a Z3 trace, since it declares no expressions"),
  )
  with_tool(() => {
    write_file("old.log", bad)
    write_file("new.log", trace_file("renumbered.before.log"))
    for operands in ["old.log new.log", "new.log old.log", "old.log none"] {
      expect run_command("compare {operands}") == refusal("old.log: {message}")
    }

    expect run_command("compare new.log -", input: bad) == refusal("-: {message}")
    expect run_command("compare new.log none") == refusal("none: no such file or folder")
  })
}

test "compare says which trace it warns of" with scenarios {
  with_tool(() => {
    write_file("old.log", "[mk-app] #1 a\nnoise\n")
    expect run_command("compare old.log -", input: "[mk-app] #1 a\n[push") == CommandResult {
      stdout: "Loops: 0 new, 0 worse, 0 old, 0 gone\nRule uses: 0 → 0\nRepeats: 0 → 0\n",
      stderr: """
        lost: old.log: skipped 1 unknown line, starting at line 2
        lost: -: line 2 is cut off, so it was left out

        """,
    }
  })
}

test "compare can't read both traces from standard input" with scenarios {
  with_tool(() => {
    expect run_command("compare - -", input: tree)
      == refusal("only one of the two traces can be standard input")
  })
}
