import ./logs { Log, nested, replay }

// Each episode's period, rounds, number of uses and side effects.
fn outline(log: Log) -> List<(Int, Int, Int, Int)> {
  find(replay(log.text), 5).map(episode => {
    (episode.longest.period, episode.longest.rounds(), episode.uses.size, episode.side_effects)
  })
}

test "rules that feed each other are runaway once they've done enough rounds" {
  rounds = each(0..8)
  var log = Log.new()
  log.loop_for(rounds)
  if rounds < 5 {
    expect outline(log) == []
  } else {
    expect outline(log) == [(2, rounds, 2 * rounds, 0)]
  }
}

test "frequent use is never runaway" {
  var given = Log.new(), counting = Log.new(), shrinking = Log.new(), varied = Log.new()
  for n in 0..40 {
    given.use("A", [nested("f", n)], [nested("h", n)])
    counting.use("A", ["f {n}"], ["f {n + 1}"])
    shrinking.use("A", [nested("f", 40 - n)], [nested("f", 39 - n)])
    varied.use("A{n}", [nested("f", n)], [nested("f", n + 1)])
  }

  for log in [given, counting, shrinking, varied] { expect outline(log) == [] }
}

test "a chain doesn't continue through a retreat, though its identifiers do" {
  var log = Log.new()
  for start in 0..20 by 4 {
    log.guess("p")
    for n in start..start + 4 { log.use("A", [nested("f", n)], [nested("f", n + 1)]) }
    log.retreat(1)
  }

  expect outline(log) == []
}

test "a loop that starts afresh is another episode, and one that resumes is the same" {
  var afresh = Log.new(), resumed = Log.new()
  resumed.use("A", [nested("f", 0)], [nested("f", 1)])
  for rounds in [6, 8] {
    afresh.guess("p")
    afresh.loop_for(rounds)
    afresh.retreat(1)

    resumed.guess("p")
    for n in 1..rounds { resumed.use("A", [nested("f", n)], [nested("f", n + 1)]) }
    resumed.retreat(1)
  }

  expect outline(afresh) == [(2, 6, 12, 0), (2, 8, 16, 0)]
  expect outline(resumed) == [(1, 8, 13, 0)]
}

test "what leads into a loop is left out, and what follows from it is a side effect" {
  var log = Log.new()
  log.use("start", [], [nested("f", 0)])
  log.loop_for(5)
  log.use("bystander", [nested("h", 2), nested("h", 3)], ["x"])
  log.use("later", ["x"], [])
  log.use("unrelated", ["y"], [])
  expect outline(log) == [(2, 5, 10, 2)]
}

test "a large trigger that never changes doesn't hide a loop" {
  var log = Log.new()
  log.use("heap", ["y"], [nested("valid", 50)])
  for n in 0..6 {
    log.use("A", [nested("valid", 50), nested("f", n)], [nested("f", n + 1)])
  }

  expect outline(log) == [(1, 5, 5, 0)]
}

test "helpers that differ each round don't hide a loop" {
  var one_rule = Log.new(), two_rules = Log.new()
  for n in 0..7 {
    one_rule.use("helper{n}", [nested("f", n)], [nested("k", n + 9)])
    one_rule.use("A", [nested("f", n), nested("k", n + 9)], [nested("f", n + 1)])

    two_rules.use("helper{n}", [nested("f", n)], ["k{n}"])
    two_rules.use("A", [nested("f", n), "k{n}"], [nested("h", n)])
    two_rules.use("B", [nested("h", n)], [nested("f", n + 1)])
  }

  expect outline(one_rule) == [(1, 6, 6, 5)]
  expect outline(two_rules) == [(2, 6, 13, 6)]
}

test "one rule that alternates between two triggers has a pattern of two uses" {
  var log = Log.new()
  for n in 0..5 {
    log.use("A", [nested("f", n)], [nested("h", n)])
    log.use("A", [nested("h", n)], [nested("f", n + 1)])
  }

  expect outline(log) == [(2, 5, 10, 0)]
}

test "the chains that an episode sets off are one episode for each set of rules" {
  var log = Log.new()
  for n in 0..5 { log.use("A", [nested("f", n)], [nested("f", n + 1)]) }
  for (rule, symbol) in [("A", "h"), ("B", "k"), ("B", "m")] {
    log.use("detour", [nested("f", 3)], [nested(symbol, 0)])
    for n in 0..6 { log.use(rule, [nested(symbol, n)], [nested(symbol, n + 1)]) }
  }

  expect outline(log) == [(1, 6, 11, 3), (1, 6, 12, 0)]
}

type Choice = Int where 0 <= it < 4
type Step = guess | retreat | use(rule: Bool, first: Choice, second: Choice, growth: Choice)

// Uses mostly feed on recent products, so that chains form, cross and are cut by retreats.
test "every reported chain is one that the log contains" (steps: List<Step>) {
  var log = Log.new(), open = 0, depth = 0
  for _ in 0..4 {
    for step in steps.first_items(12) {
      match step {
        :guess => {
          log.guess("p")
          open += 1
        }
        :retreat => if open > 0 {
          log.retreat(1)
          open -= 1
        }
        :use(rule, first, second, growth) => {
          triggers: List<Text> = [first, second].map(back => nested("f", max(depth - back, 0)))
          depth += growth
          log.use("{rule}", [triggers[0], triggers[1]], [nested("f", depth)])
        }
      }
    }
  }

  replayed = replay(log.text)
  var counted = Set<UseId>(), side_effects = 0
  for episode in find(replayed, 3) {
    for use in episode.uses { expect counted.add(use) }
    side_effects += episode.side_effects
    for link in episode.longest.links {
      use = replayed.uses[link.use]
      expect episode.uses.has(link.use) and use.rule == link.rule
      expect use.triggers.any(each => each.producer == link.producer and each.term == link.term)
      expect link.size == replayed.terms.size(link.term)
    }
  }

  expect counted.size + side_effects <= replayed.uses.size
}
