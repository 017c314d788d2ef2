import ./logs { Log, nested, replay }

fn report_of(log: Log, top: Top = 10, from: Int = 1) -> Text {
  replayed = replay(log.text)
  first = replayed.first_use_from(from)
  render(replayed, episodes.find_covered(replayed, 5, first), 5, top, first)
}

// A loop that's discarded and then done again, and a smaller one that's never discarded.
fn two_loops() -> Log {
  var log = Log.new()
  log.feed_itself("self", "k", 0, 5)
  log.guess("p")
  log.loop_for(5)
  log.retreat(1)
  log.guess("q")
  log.loop_for(6)
  log.use("bystander", [nested("h", 2)], [])
  log
}

test "loops and their episodes are listed, costliest first" {
  expect report_of(two_loops()).starts_with("""
    Found 3 runaway episodes, behind 28 of 28 rule uses (100%).

    Loop 1: wrap, unwrap
      Pattern: wrap → unwrap → wrap

      round  line  size  rule    triggered by
          1    99     2  wrap    (f a)
          1   105     2  unwrap  (h a)
          2   110     3  wrap    (f (g a))
          2   115     3  unwrap  (h (g a))
          …
          6   150     7  wrap    (f (g (g (g (g (g a))))))
          6   156     7  unwrap  (h (g (g (g (g (g a))))))

       lines  branch  rounds  uses  side effects  discarded  repeats
      99-156       2       6    12             1          0       10
       42-88       1       5    10             0         10        0

    Loop 2: self
      Pattern: self → self
    """)
}

test "what's left out for brevity is counted" {
  text = report_of(two_loops(), top: 1)
  expect text.contains("  … and 1 more episode\n\n… and 1 more loop\n")
  expect not text.contains("Loop 2")
}

test "an episode that's under way keeps its chain and its lines, and counts only covered uses" {
  expect report_of(two_loops(), from: 140) == """
    Found 1 runaway episode, behind 5 of 5 rule uses (100%).

    Loop 1: wrap, unwrap
      Pattern: wrap → unwrap → wrap

      round  line  size  rule    triggered by
          1    99     2  wrap    (f a)
          1   105     2  unwrap  (h a)
          2   110     3  wrap    (f (g a))
          2   115     3  unwrap  (h (g a))
          …
          6   150     7  wrap    (f (g (g (g (g (g a))))))
          6   156     7  unwrap  (h (g (g (g (g (g a))))))

       lines  branch  rounds  uses  side effects  discarded  repeats
      99-156       2       6     4             1          0        2

    Search
      3 branches: 2 still open, 0 with a conflict
      5 rule uses: 0 discarded, 2 repeating discarded work

    Most used rules
      uses  runaway  discarded  repeats  rule
         2        2          0        1  wrap
         2        2          0        1  unwrap
         1        0          0        0  bystander

    Work repeated after being discarded
      repeats  first line  rule    triggered by
            1          83  wrap    (f (g (g (g (g a)))))
            1          88  unwrap  (h (g (g (g (g a)))))

    """
}

test "an episode's discarded uses only count if they're covered" {
  expect report_of(two_loops(), from: 83)
    .contains("42-88       1       5     2             0          2        0\n")
}

fn next_line(log: Log) -> Int { log.text.count("\n") + 1 }

test "loops and episodes are ranked by their covered uses, before --top is applied" {
  (rule, rest) = each(("B", "… and 1 more loop\n"), ("A", "  … and 1 more episode\n"))
  var log = Log.new()
  log.feed_itself("A", "f", 0, 9)
  from = next_line(log)
  log.use("A", [nested("f", 9)], [nested("f", 10)])
  log.feed_itself(rule, "h", 0, 5)

  expect report_of(log, top: 1).contains("(f a)")
  text = report_of(log, top: 1, from: from)
  expect text.starts_with("Found 2 runaway episodes, behind 6 of 6 rule uses (100%).")
  expect text.contains("Loop 1: {rule}\n") and text.contains("(h a)") and text.contains(rest)
}

test "episodes are one loop if only their earlier uses have different rules" {
  var log = Log.new(), from = 1
  log.use("wrap", [nested("f", 0)], [nested("h", 0)])
  for rule in ["other", "unwrap"] {
    from = next_line(log)
    log.guess("p")
    for round in 0..5 {
      log.use(rule, [nested("h", round)], [nested("f", round + 1)])
      log.use("wrap", [nested("f", round + 1)], [nested("h", round + 1)])
    }

    log.retreat(1)
  }

  for round in 9..14 {
    log.use("wrap", [nested("f", round)], [nested("h", round)])
    log.use("unwrap", [nested("h", round)], [nested("f", round + 1)])
  }

  expect report_of(log).contains("Loop 2: wrap, unwrap\n")
  text = report_of(log, from: from)
  expect text.starts_with("Found 2 runaway episodes") and text.contains("Loop 1: wrap, unwrap\n")
  expect not text.contains("Loop 2") and not text.contains("other")
}

test "rules with equal counts are in order of their first covered use" {
  var log = Log.new()
  log.use("A", ["a"], [])
  from = next_line(log)
  log.use("B", ["b"], [])
  log.use("A", ["c"], [])
  expect report_of(log, top: 1, from: from).ends_with("0  B\n  … and 1 more rule\n")
}

test "a rule keeps its @LINE, though its namesake was only used earlier" {
  var log = Log.new()
  log.line("[mk-var] #1 0")
  for body in ["#1", "#1 #1"] {
    log.line("[mk-quant] #2 k!1 1 {body}\n[inst-discovered] MBQI 0 #2\n[instance] 0")
  }

  expect report_of(log, from: 5).ends_with("rule\n     1        0          0        0  k!1@5\n")
}

expect preface(1000, 1234) == "From line 1000: 1,234 earlier rule uses left out.\n\n"

test "a rule's name can't send commands to the terminal" {
  var log = Log.new()
  log.feed_itself("A\u{1b}[2J", "f\u{1b}", 0, 5)

  expect report_of(log).contains("Loop 1") and not report_of(log).contains("\u{1b}")
}

test "a busy search without a loop gets its totals, its rules and its repeated work" {
  var log = Log.new()
  log.use("once", ["c"], [])
  for attempt in 0..3 {
    log.guess("p")
    if attempt > 0 { log.use("busy", ["f b"], []) }
    log.use("busy", ["f a"], [])
    if attempt == 0 { log.line("[conflict] #0") }
    if attempt < 2 { log.retreat(1) }
  }

  expect report_of(log) == """
    No runaway episodes: no chain was found to repeat and grow for 5 rounds.

    Search
      4 branches: 2 still open, 1 with a conflict
      6 rule uses: 3 discarded, 3 repeating discarded work

    Most used rules
      uses  runaway  discarded  repeats  rule
         5        0          3        3  busy
         1        0          0        0  once

    Work repeated after being discarded
      repeats  first line  rule  triggered by
            2          14  busy  (f a)
            1          24  busy  (f b)

    """
  expect report_of(log, top: 1).contains("busy\n  … and 1 more rule\n")
  expect report_of(log, top: 1).ends_with("(f a)\n  … and 1 more repeated use\n")
}

expect report_of(two_loops()).contains("""
    uses  runaway  discarded  repeats  rule
      11       11          5        5  wrap
      11       11          5        5  unwrap
       5        5          0        0  self
       1        0          0        0  bystander

  """)

expect report_of(Log.new()).ends_with("0 rule uses: 0 discarded, 0 repeating discarded work\n")

type Few = Int where 0 <= it < 3

type Line =
  | declare(Few, Few, Few)
  | meaning(Few)
  | matched(Few, Few, Few)
  | theory(Few, Few)
  | instance(Few)
  | attach(Few)
  | end
  | push(Few)
  | pop(Few, Few)
  | other(Text)

fn Line.text(self) -> Text {
  match self {
    :declare(id, left, right) => "[mk-app] #{id} f #{left} #{right}"
    :meaning(id) => "[attach-meaning] #{id} arith 1"
    :matched(fingerprint, rule, id) => "[new-match] {fingerprint} #{rule} #0 #{id} ; #{id}"
    :theory(fingerprint, id) => "[inst-discovered] theory-solving {fingerprint} arith# ; #{id}"
    :instance(fingerprint) => "[instance] {fingerprint}"
    :attach(id) => "[attach-enode] #{id} 0"
    :end => "[end-of-instance]"
    :push(level) => "[push] {level}"
    :pop(count, level) => "[pop] {count} {level}"
    :other(text) => text
  }
}

test "records in any order are refused or reported on" (lines: List<Line>) {
  var replayed = replay("[mk-app] #0 a\n[mk-app] #1 b\n[mk-app] #2 c")
  for _ in 0..5 {
    for line in lines {
      replayed.read_line(line.text()) catch damage { expect damage.line == replayed.line_count }
    }
  }

  expect replayed.branches.subtree_uses()[0] == replayed.uses.size
  expect render(replayed, episodes.find(replayed, 3), 3, 2).contains("Search\n")
}
