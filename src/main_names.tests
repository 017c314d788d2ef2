// Runs the command on names that could be taken for one another, or that aren't UTF-8.
import server/scenarios { CommandResult, run_command, write_file }
import ./main { every_kind, expect_output, run_on, trace_file, with_tool }

test "a name that isn't UTF-8 is still read" with scenarios {
  with_tool(() => {
    (before, some(after)) = every_kind.cut_text("größer") else panic("it's the rule's name")
    outcome = run_on(concat([before, [0xf6], after]))
    expect outcome.stderr == "" and outcome.stdout.contains("Loop 1: \\xF6\n")
  })
}

test "names that only differ in their spaces aren't a loop" with scenarios {
  expect_output("report - < spaced_names.log", "spaced_names", 0)
}

test "names that only differ in a byte that isn't UTF-8 aren't a loop" with scenarios {
  var trace = copy trace_file("spaced_names.log").bytes, expected = trace_file("spaced_names.out")
  for at, (byte, shown) in [(0xe0, "E0"), (0xe1, "E1"), (0xe2, "E2"), (0xe8, "E8"), (0xe9, "E9")] {
    name = "a{" ".repeat(at + 1)}b"
    trace = trace.replace(name, ['r', u8(byte)])
    expected = expected.replace(name, "r\\x{shown}")
  }

  with_tool(() => {
    expect run_on(trace, "report") == CommandResult { stdout: expected }
  })
}

// Parts of a name that could be taken for one another, and how each is shown.
const name_parts: List<(List<u8>, Text)> = [
  ([], ""),
  ([' '], " "),
  ([' ', ' '], "  "),
  (['\t'], "\u{fffd}"),
  ([0xe8], `\xE8`),
  ([0xe9], `\xE9`),
  ([0xe2, 0x82], `\xE2\x82`),
  ([0xc3, 0xa9], "é"),
  ([0xef, 0xbf, 0xbd], "\u{fffd}"),
  (['\\', 'x', 'E', '9'], `\xE9`),
  (['\\'], `\`),
]

type NamePart = Int where 0 <= it < 11

fn name_of(parts: [NamePart]) -> List<u8> {
  concat(["r", parts.flat_map(part => name_parts[part].0), "z"])
}

// Each use has the next of these rules and functions, and feeds the next a larger term.
fn named_chain(rules: [List<u8>], functions: [List<u8>]) -> List<u8> {
  var trace = concat(["[mk-app] #1 a\n[mk-app] #2 ", functions[0], " #1\n[attach-enode] #2 0\n"])
  for at, rule in rules {
    trace.append(concat(["[mk-quant] #3 ", rule, " 1 #1\n[new-match] 0x1 #3 #1 #1 ; #2\n"]))
    trace.append(concat(["[mk-app] #2 ", functions[(at + 1) % functions.size], " #2\n"]))
    trace.extend("[instance] 0x1\n[attach-enode] #2 1\n[end-of-instance]\n")
  }

  trace
}

test "two names are the same just if their bytes are, and are shown as written" (
  left: NamePart,
  first: NamePart,
  second: NamePart,
) with scenarios {
  name = name_of([left, first])
  other = name_of([left, second])
  shown = "r{name_parts[left].1}{name_parts[first].1}z"
  with_tool(() => {
    alike = run_on(named_chain([name, name, name], [name]))
    expect alike.stdout.contains("Loop 1: {shown}\n") and alike.stdout.contains("({shown} a)\n")

    code = if name == other { 1 } else { 0 }
    expect run_on(named_chain([name, other, name], [name])).exit_code == code
    expect run_on(named_chain([name, name, name], [name, other])).exit_code == code

    // The quantifiers have different shapes, so only their names can pair them.
    write_file("old.log", named_chain([name], [name]).replace(" 1 #1\n", " 1 #1 #1\n"))
    write_file("new.log", named_chain([other], [name]))
    expect run_command("compare old.log new.log").stdout.contains("new rule") == (name != other)
  })
}
