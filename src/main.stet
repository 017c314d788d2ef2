import cli
import io
import ./ancestry_table
import ./branch_table
import ./comparison { Comparison }
import ./episodes
import ./report
import ./runaway { Rounds }
import ./search { Damage, Search }
import ./tables { Top }

// Rebuilds a prover's search from its trace, which Z3 writes when it's run with trace=true.
// A trace of - is standard input.
data Options { command: Command }

type Command =
  | report(trace: cli.FileOrDash, Report)  // find runaway episodes and repeated work
  | branches(trace: cli.FileOrDash)  // list the branches, and the rule uses charged to each
  | ancestry(trace: cli.FileOrDash, line: Int)  // show what led to the rule use on this line
  | compare(before: cli.FileOrDash, after: cli.FileOrDash, Compare)  // show what changed

data Report {
  rounds: Rounds = 5,  // how many rounds a growing pattern needs to be runaway
  top: Top = 10,       // how many loops, and rows of each table, to show
  from: LineNumber?,   // cover only the rule uses on this line or later
}

data Compare {
  rounds: Rounds = 5,  // how many rounds a growing pattern needs to be runaway
  top: Top = 10,       // how many loops, and rows of each table, to show
}

// It's kept as text, since a number that's too large for an Int is just another one past the end.
type LineNumber = Text where is_positive_number(it), "must be a whole number, and at least 1"

Options is cli.Cli { command as "COMMAND" }

Report is cli.Cli {
  rounds as "--rounds N", top as "--top N", from as "--from LINE"
}

Compare is cli.Cli { rounds as "--rounds N", top as "--top N" }

data Refusal { message: Text }

const runaway_code: u8 = 1
const refused_code: u8 = 2

fn is_positive_number(text: Str) -> Bool {
  digits = text.trim_prefix("+").bytes
  digits.all(byte => byte.is_digit()) and digits.any(byte => byte != '0')
}

fn warn(message: Str) { io.print_error("lost: {message}") }

fn describe(damage: Damage) -> Text { "line {damage.line}: {damage.problem.message()}" }

fn read_search(trace: cli.FileOrDash, warning_prefix: Str = "") -> Search {
  var input = io.reader_or_stdin(trace.path()), replayed = Search.new()
  loop {
    start = input.position()
    line = input.read_until('\n') else break

    // A prover that's killed can stop anywhere, and half of #123 would read as another expression.
    if input.position() - start == line.size {
      warn("{warning_prefix}line {replayed.line_count + 1} is cut off, so it was left out")
      break
    }

    replayed.read_line(line)
  }

  if not replayed.has_expressions() {
    fail Refusal { message: "this isn't a Z3 trace, since it declares no expressions" }
  }

  for warning in replayed.warnings() { warn("{warning_prefix}{warning}") }
  replayed
}

// With two traces, each warning or refusal has to say which it's about.
fn read_named_search(trace: cli.FileOrDash) -> Search {
  prefix = "{trace.text()}: "
  read_search(trace, prefix) catch e {
    fail Refusal {
      message: match e {
        Refusal(refusal) => prefix + refusal.message
        Damage(damage) => prefix + describe(damage)
        io.Error(cause) => io.Error { ..cause, path: trace.text() }.unquoted()
      },
    }
  }
}

fn line_in(replayed: Search, number: LineNumber) -> Int {
  last = replayed.line_count
  if number.to_int() is some(line) and line <= last { return line }

  fail Refusal {
    message: "line {number} is past the end of the trace, whose last whole line is {last}",
  }
}

fn run(command: Command) -> u8 {
  match command {
    :report(trace, options) => {
      replayed = read_search(trace)
      from = options.from.map(number => line_in(replayed, number))
      first = replayed.first_use_from(from else 1)
      found = episodes.find_covered(replayed, options.rounds, first)
      preface = from.map(line => report.preface(line, first)) else ""
      io.write_stdout(preface + report.render(replayed, found, options.rounds, options.top, first))
      if not found.is_empty() { return runaway_code }
    }
    :branches(trace) => io.write_stdout(branch_table.render(read_search(trace)))
    :ancestry(trace, line) => {
      replayed = read_search(trace)
      last = replayed.uses.find_where(use => use.line == line) else fail Refusal {
        message: "line {line} isn't an [instance] line, so it isn't a rule use",
      }

      io.write_stdout(ancestry_table.render(replayed, last))
    }
    :compare(before, after, options) => {
      if before.file() is none and after.file() is none {
        fail Refusal { message: "only one of the two traces can be standard input" }
      }

      earlier = read_named_search(before)
      later = read_named_search(after)
      compared = Comparison.of(earlier, later, options.rounds)
      io.write_stdout(compared.render(options.top))
      if compared.has_regressed() { return runaway_code }
    }
  }

  0
}

fn main() -> u8 {
  options = cli.read<Options>("lost") catch e { return cli.report(e) }
  run(options.command) catch e {
    warn(match e {
      Refusal(refusal) => refusal.message
      Damage(damage) => describe(damage)
      io.Error(cause) => "{cause.unquoted()}"
    })

    refused_code
  }
}
