// Checks the episodes of random searches, mostly against the model in plain_episodes.tests.
import random
import ./episodes { Episode, find, find_covered }
import ./episodes_planted { stalling_loops }
import ./expressions { UseId }
import ./logs { Log, nested, replay }
import ./loops
import ./plain_episodes {
  PlainEpisode, every_chain, families, plain_covered_episodes, plain_episodes,
}

// The random searches, and what they have to contain to be worth trying

// Each of a few strands mostly feeds on its own last product. Now and then it changes its rules,
// stops growing, or feeds on another strand, so that chains start, break and cross.
fn random_strands(seed: u32) -> Log {
  var rng = random.new(seed), log = Log.new(), open = 0
  var depths = [0; 3], periods = [1; 3], rules = [0; 3]
  for _ in 0..70 {
    strand = rng.below(3)
    match rng.below(30) {
      0 => {
        log.guess("p")
        open += 1
      }
      1 => if open > 0 {
        log.retreat(1)
        open -= 1
      }
      2..=4 => {
        periods[strand] = 1 + rng.below(2)
        rules[strand] = rng.below(3)
      }
      5..=9 => log.use("bystander", [nested("f{strand}", depths[strand])], ["x{strand}"])
      else => {
        other = rng.below(3)
        own = nested("f{strand}", depths[strand])
        second: Text = match rng.below(10) {
          0 => nested("f{other}", rng.below(depths[other] + 1))
          1 => "x{other}"
          else => "a"
        }

        rule = rules[strand] + depths[strand] % periods[strand]
        depths[strand] = if rng.below(15) == 0 { rng.below(20) } else { depths[strand] + 1 }
        log.use("R{rule}", [own, second], [nested("f{strand}", depths[strand])])
      }
    }
  }

  log
}

// Each use has two to four triggers, mostly from the use before it. Rules and symbols mostly follow
// a pattern, and sizes drift upward, so that only some of the ways through are runaway.
fn random_tangle(seed: u32) -> Log {
  var rng = random.new(seed), log = Log.new(), products: List<List<Text>> = [["f a", "h a"]]
  pattern = List.filled_by(1 + rng.below(3), _ => (rng.below(3), rng.below(2)))
  noise = 2 + rng.below(8)
  for n in 0..16 {
    triggers = List.filled_by(2 + rng.below(3), _ => {
      made = products[max(n - [0, 0, 0, 0, 1, 2, n][rng.below(7)], 0)]
      made[rng.below(made.size)]
    })

    products.push(List.filled_by(3, at => {
      symbol = if rng.below(4) == 0 { rng.below(2) } else { pattern[n % pattern.size].1 }
      "{["f", "h"][symbol]} {"g ".repeat(n / 2 + rng.below(noise))}{n}-{at}"
    }))

    log.use(
      "R{pattern[n % pattern.size].0}",
      triggers.map(each => each[..]),
      products[n + 1].map(each => each[..]),
    )
  }

  log
}

test "the random strands have many episodes, with side effects and merged chains" {
  var found = List<Episode>()
  for seed in 0..10 {
    found.append(find(replay(random_strands(u32(seed)).text), 3))
  }

  expect found.size >= 30
  expect found.any(episode => episode.longest.period == 2)
  expect found.any(episode => episode.side_effects > 0)
  expect found.any(episode => episode.uses.size > 2 * episode.longest.links.size)
}

test "the random tangles often have a loop of each short pattern, and often don't" {
  tangles = List.filled_by(100, seed => replay(random_tangle(u32(seed)).text))
  for period in 1..=3 {
    expect 10 <= tangles.count(tangle => not every_chain(tangle, period, 3).is_empty()) <= 90
  }
}

test "the long loops that can fail to grow are often runaway, and often aren't" {
  searches = List.filled_by(50, seed => replay(stalling_loops(u32(seed), 4).text))
  expect 10 <= searches.count(each => not every_chain(each, 4, 3).is_empty()) <= 45
}

// Comparing with the model

fn expect_plain_episodes(log: Log) {
  replayed = replay(log.text)
  for rounds in 3..=4 {
    expect plain_episodes(replayed, rounds) == find(replayed, rounds).map(episode => PlainEpisode {
      uses: episode.uses,
      longest: episode.longest.links.size,
      side_effects: episode.side_effects,
    })
  }
}

test "episodes, their uses and their side effects agree with a plain model" (seed: u32) {
  expect_plain_episodes(random_strands(seed))
}

test "a short pattern's uses are all counted, whichever triggers it runs through" (seed: u32) {
  expect_plain_episodes(random_tangle(seed))
}

test "long loops that now and then fail to grow agree with a plain model" (seed: u32) {
  expect_plain_episodes(stalling_loops(seed, 5))
}

test "the episodes from any use on agree with a plain model" (seed: u32, skipped: u8) {
  for log in [random_strands(seed), random_tangle(seed)] {
    replayed = replay(log.text)
    first = Int(skipped) % (replayed.uses.size + 1)
    expect plain_covered_episodes(replayed, 3, first)
      == find_covered(replayed, 3, first).map(episode => PlainEpisode {
        uses: episode.covered_uses(),
        longest: episode.longest.links.size,
        side_effects: episode.side_effects,
      })
  }
}

// What has to hold for any steps

type Choice = Int where 0 <= it < 4
type Step = guess | retreat | use(rule: Bool, first: Choice, second: Choice, growth: Choice)

// Uses mostly feed on recent products, so that chains form, cross and are cut by retreats.
test "every reported chain is one that the log contains" (steps: List<Step>) {
  var log = Log.new(), open = 0, depth = 0
  for _ in 0..4 {
    for step in steps.first_items(12) {
      match step {
        :guess => {
          log.guess("p")
          open += 1
        }
        :retreat => if open > 0 {
          log.retreat(1)
          open -= 1
        }
        :use(rule, first, second, growth) => {
          triggers: List<Text> = [first, second].map(back => nested("f", max(depth - back, 0)))
          depth += growth
          log.use("{rule}", [triggers[0], triggers[1]], [nested("f", depth)])
        }
      }
    }
  }

  replayed = replay(log.text)
  var counted = Set<UseId>(), side_effects = 0
  for episode in find(replayed, 3) {
    for use in episode.uses { expect counted.add(use) }
    side_effects += episode.side_effects
    for link in episode.longest.links {
      use = replayed.uses[link.use]
      expect episode.uses.has(link.use) and use.rule == link.rule
      expect use.triggers.any(each => each.producer == link.producer and each.term == link.term)
      expect link.size == replayed.terms.size(link.term)
    }
  }

  expect counted.size + side_effects <= replayed.uses.size
}

// Each proof goes on from the same use of A, with a rule of its own or one that another had.
test "from any use on, a loop names the rules of its covered uses and longest chain" (
  partners: List<Choice>,
) {
  var log = Log.new()
  log.use("A", [nested("f", 0)], [nested("h", 0)])
  for partner in partners.first_items(4) {
    log.guess("p")
    for round in 0..3 + partner % 2 {
      log.use("R{partner}", [nested("h", round)], [nested("f", round + 1)])
      log.use("A", [nested("f", round + 1)], [nested("h", round + 1)])
    }

    log.retreat(1)
  }

  replayed = replay(log.text)
  family = families(replayed)
  for first in 0..replayed.uses.size {
    longest = family[first..].min_by(uses => -uses.size) else panic("a use is covered")
    behind =
      longest.map(use => replayed.uses[use].rule) + replayed.uses[first..].map(use => use.rule)
    for found in loops.gather(replayed, find_covered(replayed, 3, first)) {
      expect Set.of(found.rules) == Set.of(behind)
    }
  }
}
