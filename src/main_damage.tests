// Damages healthy traces in every place, to see that no damage is passed off as healthy.
import server/scenarios { CommandResult, run_command }
import ./logs { Log }
import ./main { every_kind, refusal, run_on, tag_of, tree, with_tool }

test "a trace that's cut at any byte is reported on as far as its last whole line" with scenarios {
  set_time_limit(120s)
  line_break = each("\n", "\r\n")
  with_tool(() => {
    var kept = "", begun = 0, open_lines = List<Int>()
    for at, line in every_kind.lines() {
      whole = run_on(kept)
      if at < 2 {
        expect whole == refusal("this isn't a Z3 trace, since it declares no expressions")
      } else {
        // The use on line 36 completes the loop's third round.
        expect whole.exit_code == if at >= 36 { 1 } else { 0 }
        expect whole.stdout.contains("  {begun.with_noun("rule use")}: ")
        expect whole.stderr
          == if open_lines.first() is some(first) {
            count = open_lines.size.with_noun("rule use")
            "lost: found {count} with no [end-of-instance], starting at line {first}\n"
          } else {
            ""
          }
      }

      next = "{line}{line_break}"
      stderr = "lost: line {at + 1} is cut off, so it was left out\n{whole.stderr}"
      for size in 1..next.size {
        expect run_on(concat([kept, next.bytes[..size]])) == CommandResult { ..whole, stderr }
      }

      kept.add(next)
      if tag_of(line) == "[end-of-instance]" { _ = open_lines.pop() }
      if tag_of(line) == "[instance]" {
        begun += 1
        open_lines.push(at + 1)
      }
    }
  })
}

type Accident = lost | doubled | joined | halved | garbled

// Each line is followed by a blank one, which gives an accident room without moving other lines.
fn after_accident(lines: [Str], at: Size, accident: Accident) -> List<u8> {
  line = lines[at]
  next = lines.get(at + 1) else ""
  damaged: Text = match accident {
    :lost => "\n\n\n{next}\n"
    :doubled => "\n{line}\n{line}\n{next}\n"
    :joined => "\n{line}{next}\n\n\n"
    :halved => "\n{line.first_bytes(line.size / 2)}\n\n{next}\n"
    :garbled => "\n{line.replace("[", "(")}\n\n{next}\n"
  }

  concat([spaced(lines[..at]), damaged, spaced(lines[min(at + 2, lines.size)..])])
}

fn spaced(lines: [Str]) -> Text { lines.map(line => "\n{line}\n").join("") }

// The lines at which this accident changes the report, with no refusal and no warning.
fn unnoticed(trace: Str, accident: Accident) -> List<Text> {
  lines = trace.lines()
  healthy = run_on(spaced(lines))
  expect healthy.exit_code == 1 and healthy.stderr == ""

  var found = List<Text>()
  for at, line in lines {
    outcome = run_on(after_accident(lines, at, accident))
    expect outcome.exit_code <= 2 and outcome.stdout.is_empty() == (outcome.exit_code == 2)
    if outcome.stderr == "" and outcome != healthy { found.push("{at + 1} {tag_of(line)}") }
  }

  found
}

// What's left after each of the exceptions is a trace that a prover could have written: a number
// with no value, a retreat with no conflict, a last branch that's never left, or a helper solver.
test "a damaged line is refused, warned of or harmless" with scenarios {
  set_time_limit(120s)
  with_tool(() => {
    expect unnoticed(every_kind, :lost) == ["10 [attach-meaning]", "40 [conflict]", "41 [pop]"]
    expect unnoticed(every_kind, :doubled) == ["14 [push]"]
    expect unnoticed(tree, :lost) == ["242 [conflict]"]
    expect unnoticed(tree, :doubled) == ["170 [push]", "244 [push]"]

    for trace in [every_kind, tree] {
      for accident in [Accident.joined, :halved, :garbled] {
        expect unnoticed(trace, accident) == []
      }
    }
  })
}

// What's left is a constant's declaration, which a prover could have written.
test "a line that's cut or zeroed at any byte is refused, warned of or harmless" with scenarios {
  set_time_limit(120s)
  with_tool(() => {
    lines = every_kind.lines()
    healthy = run_on(spaced(lines))
    var missed = List<Text>()
    for at, line in lines {
      for size in 1..line.size {
        kept = line.bytes[..size]
        for damaged in [concat([kept]), concat([kept, [0], line.bytes[size + 1..]])] {
          outcome =
            run_on(concat([spaced(lines[..at]), "\n", damaged, "\n", spaced(lines[at + 1..])]))
          expect outcome.exit_code <= 2
          if outcome.stderr == "" and outcome != healthy {
            missed.push_unique(damaged.utf8_lossy().trim())
          }
        }
      }
    }

    expect missed == ["[mk-app] #8 f", "[mk-app] #9 f", "[mk-app] #11 f"]
  })
}

test "a trace that has lost every line of a kind that chains need isn't healthy" with scenarios {
  tag = each(
    "[mk-app]",
    "[mk-quant]",
    "[new-match]",
    "[instance]",
    "[attach-enode]",
    "[end-of-instance]",
    "[push]",
    "[pop]",
  )
  with_tool(() => {
    expect run_on(spaced(tree.lines().filter(line => tag_of(line) != tag))).stderr != ""
  })
}

test "a line that no prover could have written doesn't hide a loop in silence" with scenarios {
  (line, damaged, message) = each(
    ("#9 f #8", "#9 f #", "found 1 name with a broken identifier in it, starting at line 19"),
    ("#9 f #8", "#9 f\u{0}\u{0}8", "found 1 line with a zero byte, starting at line 19"),
    ("#8 ; #9", "#8 ;", "found 1 match with no triggers, starting at line 28"),
    ("[instance] 0xb ; 2", "[instance] 0", "found 1 rule use with no match, starting at line 30"),
    ("arith# ; #7", "ari", "line 22: this [inst-discovered] record has the wrong fields"),
  )
  with_tool(() => {
    expect run_on(every_kind.replace(line, damaged)).stderr == "lost: {message}\n"
  })
}

test "a trace that has lost the starts or the ends of its uses isn't healthy" with scenarios {
  var log = Log.new()
  log.given(["f a"])
  log.loop_for(5)

  with_tool(() => {
    expect run_command("report -", input: log.text.replace("[instance] 0x1 ; 1\n", ""))
      == refusal("line 9: this [end-of-instance] has no [instance] to end")
    expect run_command("report -", input: log.text.replace("[end-of-instance]\n", "")).stderr
      == "lost: found 10 rule uses with no [end-of-instance], starting at line 8\n"
  })
}
