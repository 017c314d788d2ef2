// Single examples of episodes. episodes_planted.tests hides known loops among other triggers, and
// episodes_random.tests checks random searches against the model in plain_episodes.tests.
import ./logs { Log, nested, replay }

// Each episode's period, rounds, number of uses and side effects.
pub fn outline(log: Log) -> List<(Int, Int, Int, Int)> {
  find(replay(log.text), 5).map(episode => {
    (episode.longest.period, episode.longest.rounds(), episode.uses.size, episode.side_effects)
  })
}

test "rules that feed each other are runaway once they've done enough rounds" {
  rounds = each(0..8)
  var log = Log.new()
  log.loop_for(rounds)
  if rounds < 5 {
    expect outline(log) == []
  } else {
    expect outline(log) == [(2, rounds, 2 * rounds, 0)]
  }
}

test "frequent use is never runaway" {
  var given = Log.new(), counting = Log.new(), shrinking = Log.new(), varied = Log.new()
  for n in 0..40 {
    given.use("A", [nested("f", n)], [nested("h", n)])
    counting.use("A", ["f {n}"], ["f {n + 1}"])
    shrinking.use("A", [nested("f", 40 - n)], [nested("f", 39 - n)])
    varied.use("A{n}", [nested("f", n)], [nested("f", n + 1)])
  }

  for log in [given, counting, shrinking, varied] { expect outline(log) == [] }
}

test "a chain that only grows every second or third use isn't runaway" {
  pause = each(2, 3)
  var log = Log.new()
  for n in 0..40 {
    log.use("A", ["f {"g ".repeat(n / pause)}{n}"], ["f {"g ".repeat((n + 1) / pause)}{n + 1}"])
  }

  expect outline(log) == []
}

test "a chain doesn't continue through a retreat, though its identifiers do" {
  var log = Log.new()
  for start in 0..20 by 4 {
    log.guess("p")
    log.feed_itself("A", "f", start, start + 4)
    log.retreat(1)
  }

  expect outline(log) == []
}

test "a loop that starts afresh is another episode, and one that resumes is the same" {
  var afresh = Log.new(), resumed = Log.new()
  resumed.use("A", [nested("f", 0)], [nested("f", 1)])
  for rounds in [6, 8] {
    afresh.guess("p")
    afresh.loop_for(rounds)
    afresh.retreat(1)

    resumed.guess("p")
    resumed.feed_itself("A", "f", 1, rounds)
    resumed.retreat(1)
  }

  expect outline(afresh) == [(2, 6, 12, 0), (2, 8, 16, 0)]
  expect outline(resumed) == [(1, 8, 13, 0)]
}

test "what leads into a loop is left out, and what follows from it is a side effect" {
  var log = Log.new()
  log.use("start", [], [nested("f", 0)])
  log.loop_for(5)
  log.use("bystander", [nested("h", 2), nested("h", 3)], ["x"])
  log.use("later", ["x"], [])
  log.use("unrelated", ["y"], [])
  expect outline(log) == [(2, 5, 10, 2)]
}

test "a side effect belongs to the later episode, though it descends through the earlier one" {
  var log = Log.new()
  log.feed_itself("A", "f", 0, 5)
  log.feed_itself("B", "h", 0, 5)
  log.use("A", [nested("f", 5), nested("h", 5)], ["x"])
  log.use("bystander", ["x"], [])
  expect outline(log) == [(1, 6, 6, 0), (1, 5, 5, 1)]
}

test "a large trigger that never changes doesn't hide a loop" {
  var log = Log.new()
  log.use("heap", ["y"], [nested("valid", 50)])
  for n in 0..6 {
    log.use("A", [nested("valid", 50), nested("f", n)], [nested("f", n + 1)])
  }

  expect outline(log) == [(1, 6, 6, 0)]
}

test "a counter that's larger than the growing trigger doesn't hide a loop" {
  var log = Log.new()
  for n in 0..30 {
    log.use(
      "A",
      [nested("f", n), "count {"heap ".repeat(40)}{n}"],
      [nested("f", n + 1), "count {"heap ".repeat(40)}{n + 1}"],
    )
  }

  expect outline(log) == [(1, 30, 30, 0)]
}

test "an argument of more than 10^18 symbols doesn't hide a loop" {
  var text = "[mk-app] #1 heap\n[mk-app] #2 a\n[mk-quant] #3 A 1 #2\n"
  text.add("[mk-app] #1 store #1 #1\n".repeat(64) + "[mk-app] #4 f #1 #2\n[attach-enode] #4 0\n")
  for _ in 0..30 {
    text.add("[new-match] 0x1 #3 #2 #2 ; #4\n[mk-app] #2 g #2\n[mk-app] #4 f #1 #2\n")
    text.add("[instance] 0x1\n[attach-enode] #4 1\n[end-of-instance]\n")
  }

  expect find(replay(text), 5).map(episode => episode.uses.size) == [30]
}

test "helpers that differ each round don't hide a loop" {
  var one_rule = Log.new(), two_rules = Log.new()
  for n in 0..7 {
    one_rule.use("helper{n}", [nested("f", n)], [nested("k", n + 9)])
    one_rule.use("A", [nested("f", n), nested("k", n + 9)], [nested("f", n + 1)])

    two_rules.use("helper{n}", [nested("f", n)], ["k{n}"])
    two_rules.use("A", [nested("f", n), "k{n}"], [nested("h", n)])
    two_rules.use("B", [nested("h", n)], [nested("f", n + 1)])
  }

  expect outline(one_rule) == [(1, 7, 7, 6)]
  expect outline(two_rules) == [(2, 7, 14, 6)]
}

test "one rule that alternates between two triggers has a pattern of two uses" {
  var log = Log.new()
  for n in 0..5 {
    log.use("A", [nested("f", n)], [nested("h", n)])
    log.use("A", [nested("h", n)], [nested("f", n + 1)])
  }

  expect outline(log) == [(2, 5, 10, 0)]
}

test "the chains that an episode sets off are one episode for each set of rules" {
  var log = Log.new()
  log.feed_itself("A", "f", 0, 5)
  for (rule, symbol) in [("A", "h"), ("B", "k"), ("B", "m")] {
    log.use("detour", [nested("f", 3)], [nested(symbol, 0)])
    log.feed_itself(rule, symbol, 0, 6)
  }

  expect outline(log) == [(1, 6, 11, 3), (1, 6, 12, 0)]
}

test "of two equally long chains, the one that ends first is shown" {
  var log = Log.new()
  log.feed_itself("A", "f", 0, 1)
  for _ in 0..2 {
    log.guess("p")
    log.feed_itself("A", "f", 1, 5)
    log.retreat(1)
  }

  shown = find(replay(log.text), 5).map(episode => episode.longest.links.map(link => link.use))
  expect shown == [[0, 1, 2, 3, 4]]
}

// The lineages follow the larger trigger, and the search for short chains would show the first.
test "of two chains through the same uses, a lineage's is shown" {
  var log = Log.new()
  for n in 0..5 {
    log.use("A", [nested("f", n), nested("h", n + 9)], [nested("f", n + 1), nested("h", n + 10)])
  }

  shown = find(replay(log.text), 5).map(episode => episode.longest.links.map(link => link.size))
  expect shown == [[11, 12, 13, 14, 15]]
}

// Each episode's rounds, covered uses and side effects.
fn outline_from(log: Log, first: UseId) -> List<(Int, Int, Int)> {
  find_covered(replay(log.text), 5, first).map(episode => {
    (episode.longest.rounds(), episode.covered_uses().size, episode.side_effects)
  })
}

test "a chain that began earlier is still runaway, however few of its uses are covered" {
  first = each(0..10)
  var log = Log.new()
  log.loop_for(5)
  expect outline_from(log, first) == [(5, 10 - first, 0)]
}

test "only covered side effects count, and they don't keep an episode going" {
  var log = Log.new()
  for n in 0..5 {
    log.use("A", [nested("f", n)], [nested("f", n + 1)])
    log.use("bystander", [nested("f", n + 1)], [])
  }

  expect outline_from(log, 7) == [(5, 1, 2)]
  expect outline_from(log, 8) == [(5, 1, 1)]
  expect outline_from(log, 9) == []
}

test "an episode that resumes shows a chain with a covered use, though an earlier one is longer" {
  var log = Log.new()
  log.use("A", [nested("f", 0)], [nested("f", 1)])
  for rounds in [8, 6] {
    log.guess("p")
    log.feed_itself("A", "f", 1, rounds)
    log.retreat(1)
  }

  expect outline_from(log, 7) == [(8, 6, 0)]
  expect outline_from(log, 8) == [(6, 5, 0)]
}
