import random
import ./logs { Log, nested, replay }
import ./report

// Each episode's period, rounds, number of uses and side effects.
fn outline(log: Log) -> List<(Int, Int, Int, Int)> {
  find(replay(log.text), 5).map(episode => {
    (episode.longest.period, episode.longest.rounds(), episode.uses.size, episode.side_effects)
  })
}

test "rules that feed each other are runaway once they've done enough rounds" {
  rounds = each(0..8)
  var log = Log.new()
  log.loop_for(rounds)
  if rounds < 5 {
    expect outline(log) == []
  } else {
    expect outline(log) == [(2, rounds, 2 * rounds, 0)]
  }
}

test "frequent use is never runaway" {
  var given = Log.new(), counting = Log.new(), shrinking = Log.new(), varied = Log.new()
  for n in 0..40 {
    given.use("A", [nested("f", n)], [nested("h", n)])
    counting.use("A", ["f {n}"], ["f {n + 1}"])
    shrinking.use("A", [nested("f", 40 - n)], [nested("f", 39 - n)])
    varied.use("A{n}", [nested("f", n)], [nested("f", n + 1)])
  }

  for log in [given, counting, shrinking, varied] { expect outline(log) == [] }
}

test "a chain that only grows every second or third use isn't runaway" {
  pause = each(2, 3)
  var log = Log.new()
  for n in 0..40 {
    log.use("A", ["f {"g ".repeat(n / pause)}{n}"], ["f {"g ".repeat((n + 1) / pause)}{n + 1}"])
  }

  expect outline(log) == []
}

test "a chain doesn't continue through a retreat, though its identifiers do" {
  var log = Log.new()
  for start in 0..20 by 4 {
    log.guess("p")
    log.feed_itself("A", "f", start, start + 4)
    log.retreat(1)
  }

  expect outline(log) == []
}

test "a loop that starts afresh is another episode, and one that resumes is the same" {
  var afresh = Log.new(), resumed = Log.new()
  resumed.use("A", [nested("f", 0)], [nested("f", 1)])
  for rounds in [6, 8] {
    afresh.guess("p")
    afresh.loop_for(rounds)
    afresh.retreat(1)

    resumed.guess("p")
    resumed.feed_itself("A", "f", 1, rounds)
    resumed.retreat(1)
  }

  expect outline(afresh) == [(2, 6, 12, 0), (2, 8, 16, 0)]
  expect outline(resumed) == [(1, 8, 13, 0)]
}

test "what leads into a loop is left out, and what follows from it is a side effect" {
  var log = Log.new()
  log.use("start", [], [nested("f", 0)])
  log.loop_for(5)
  log.use("bystander", [nested("h", 2), nested("h", 3)], ["x"])
  log.use("later", ["x"], [])
  log.use("unrelated", ["y"], [])
  expect outline(log) == [(2, 5, 10, 2)]
}

test "a side effect belongs to the later episode, though it descends through the earlier one" {
  var log = Log.new()
  log.feed_itself("A", "f", 0, 5)
  log.feed_itself("B", "h", 0, 5)
  log.use("A", [nested("f", 5), nested("h", 5)], ["x"])
  log.use("bystander", ["x"], [])
  expect outline(log) == [(1, 6, 6, 0), (1, 5, 5, 1)]
}

test "a large trigger that never changes doesn't hide a loop" {
  var log = Log.new()
  log.use("heap", ["y"], [nested("valid", 50)])
  for n in 0..6 {
    log.use("A", [nested("valid", 50), nested("f", n)], [nested("f", n + 1)])
  }

  expect outline(log) == [(1, 6, 6, 0)]
}

test "a counter that's larger than the growing trigger doesn't hide a loop" {
  var log = Log.new()
  for n in 0..30 {
    log.use(
      "A",
      [nested("f", n), "count {"heap ".repeat(40)}{n}"],
      [nested("f", n + 1), "count {"heap ".repeat(40)}{n + 1}"],
    )
  }

  expect outline(log) == [(1, 30, 30, 0)]
}

test "an argument of more than 10^18 symbols doesn't hide a loop" {
  var text = "[mk-app] #1 heap\n[mk-app] #2 a\n[mk-quant] #3 A 1 #2\n"
  text.add("[mk-app] #1 store #1 #1\n".repeat(64) + "[mk-app] #4 f #1 #2\n[attach-enode] #4 0\n")
  for _ in 0..30 {
    text.add("[new-match] 0x1 #3 #2 #2 ; #4\n[mk-app] #2 g #2\n[mk-app] #4 f #1 #2\n")
    text.add("[instance] 0x1\n[attach-enode] #4 1\n[end-of-instance]\n")
  }

  expect find(replay(text), 5).map(episode => episode.uses.size) == [30]
}

test "helpers that differ each round don't hide a loop" {
  var one_rule = Log.new(), two_rules = Log.new()
  for n in 0..7 {
    one_rule.use("helper{n}", [nested("f", n)], [nested("k", n + 9)])
    one_rule.use("A", [nested("f", n), nested("k", n + 9)], [nested("f", n + 1)])

    two_rules.use("helper{n}", [nested("f", n)], ["k{n}"])
    two_rules.use("A", [nested("f", n), "k{n}"], [nested("h", n)])
    two_rules.use("B", [nested("h", n)], [nested("f", n + 1)])
  }

  expect outline(one_rule) == [(1, 7, 7, 6)]
  expect outline(two_rules) == [(2, 7, 14, 6)]
}

test "one rule that alternates between two triggers has a pattern of two uses" {
  var log = Log.new()
  for n in 0..5 {
    log.use("A", [nested("f", n)], [nested("h", n)])
    log.use("A", [nested("h", n)], [nested("f", n + 1)])
  }

  expect outline(log) == [(2, 5, 10, 0)]
}

test "the chains that an episode sets off are one episode for each set of rules" {
  var log = Log.new()
  log.feed_itself("A", "f", 0, 5)
  for (rule, symbol) in [("A", "h"), ("B", "k"), ("B", "m")] {
    log.use("detour", [nested("f", 3)], [nested(symbol, 0)])
    log.feed_itself(rule, symbol, 0, 6)
  }

  expect outline(log) == [(1, 6, 11, 3), (1, 6, 12, 0)]
}

// Each episode's rounds, covered uses and side effects.
fn outline_from(log: Log, first: UseId) -> List<(Int, Int, Int)> {
  find_covered(replay(log.text), 5, first).map(episode => {
    (episode.longest.rounds(), episode.covered_uses().size, episode.side_effects)
  })
}

test "a chain that began earlier is still runaway, however few of its uses are covered" {
  first = each(0..10)
  var log = Log.new()
  log.loop_for(5)
  expect outline_from(log, first) == [(5, 10 - first, 0)]
}

test "only covered side effects count, and they don't keep an episode going" {
  var log = Log.new()
  for n in 0..5 {
    log.use("A", [nested("f", n)], [nested("f", n + 1)])
    log.use("bystander", [nested("f", n + 1)], [])
  }

  expect outline_from(log, 7) == [(5, 1, 2)]
  expect outline_from(log, 8) == [(5, 1, 1)]
  expect outline_from(log, 9) == []
}

test "an episode that resumes shows a chain with a covered use, though an earlier one is longer" {
  var log = Log.new()
  log.use("A", [nested("f", 0)], [nested("f", 1)])
  for rounds in [8, 6] {
    log.guess("p")
    log.feed_itself("A", "f", 1, rounds)
    log.retreat(1)
  }

  expect outline_from(log, 7) == [(8, 6, 0)]
  expect outline_from(log, 8) == [(6, 5, 0)]
}

type Choice = Int where 0 <= it < 4
type Step = guess | retreat | use(rule: Bool, first: Choice, second: Choice, growth: Choice)

// Uses mostly feed on recent products, so that chains form, cross and are cut by retreats.
test "every reported chain is one that the log contains" (steps: List<Step>) {
  var log = Log.new(), open = 0, depth = 0
  for _ in 0..4 {
    for step in steps.first_items(12) {
      match step {
        :guess => {
          log.guess("p")
          open += 1
        }
        :retreat => if open > 0 {
          log.retreat(1)
          open -= 1
        }
        :use(rule, first, second, growth) => {
          triggers: List<Text> = [first, second].map(back => nested("f", max(depth - back, 0)))
          depth += growth
          log.use("{rule}", [triggers[0], triggers[1]], [nested("f", depth)])
        }
      }
    }
  }

  replayed = replay(log.text)
  var counted = Set<UseId>(), side_effects = 0
  for episode in find(replayed, 3) {
    for use in episode.uses { expect counted.add(use) }
    side_effects += episode.side_effects
    for link in episode.longest.links {
      use = replayed.uses[link.use]
      expect episode.uses.has(link.use) and use.rule == link.rule
      expect use.triggers.any(each => each.producer == link.producer and each.term == link.term)
      expect link.size == replayed.terms.size(link.term)
    }
  }

  expect counted.size + side_effects <= replayed.uses.size
}

// Where a trigger comes from that's the same size in every round.
type Decoy =
  | given
  | made_once  // One use made it before the loop began.
  | carried    // The loop's last use made it.
  | helped     // A helper made it from the loop's last product.
  | foreign    // It's the latest product of another chain, which is longer than the loop.

type Position = Int where 0 <= it < 3

// One of a loop's rules. Its growing trigger stands at this position among two decoys.
data Stage { position: Position, decoys: [Decoy; 2], padding: Choice }

// Two loops of the same rules take turns. Returns the lines of their uses.
fn Log.plant_loops(edit self, stages: [Stage], rounds: Size) -> List<Int> {
  var lines = List<Int>()
  for n in 0..3 { @use("foreign", ["tick {n}"], ["tick {n + 1}"]) }

  var tick = 3, made = Set<Text>()
  for step in 0..rounds * stages.size {
    stage = stages[step % stages.size]
    for seed in 0..2 {
      own = growing_term(stages, step, seed)
      var triggers = List<Text>()
      for at, decoy in stage.decoys {
        term = decoy_term(stages, step, seed, at)
        match decoy {
          :given => @given([term])
          :made_once => if made.add(term) { @use("once", ["tick {tick}"], [term]) }
          :carried => {}
          :helped => @use("helper{step}", [own], [term])
          :foreign => {
            @use("foreign", ["tick {tick}"], ["tick {tick + 1}", term])
            tick += 1
          }
        }

        triggers.push(term)
      }

      triggers.insert(stage.position, own)
      var products: List<Text> = [growing_term(stages, step + 1, seed)]
      for at, decoy in stages[(step + 1) % stages.size].decoys {
        if decoy is :carried { products.push(decoy_term(stages, step + 1, seed, at)) }
      }

      @use("R{step % stages.size}", triggers, products)
      lines.push(@text.count("\n") - products.size - 1)
    }
  }

  lines
}

fn growing_term(stages: [Stage], step: Size, seed: Int) -> Text {
  "f {"g ".repeat(step / stages.size)}{seed}-{step % stages.size}"
}

fn decoy_term(stages: [Stage], step: Size, seed: Int, at: Int) -> Text {
  stage = stages[step % stages.size]
  count = if stage.decoys[at] is :given | :made_once { step % stages.size } else { step }
  "f {"pad ".repeat(3 * stage.padding + seed)}{seed}-{at}-{count}"
}

test "triggers that don't grow never hide any of a loop's uses" (first: Stage, rest: List<Stage>) {
  var log = Log.new()
  lines = log.plant_loops([first] + rest.first_items(3), 3)

  replayed = replay(log.text)
  runaway = find(replayed, 3).flat_map(episode => episode.uses.map(use => replayed.uses[use].line))
  expect runaway.sorted() == lines
}

// A use that's yet to be written, so that later ones can still ask it for products.
data Planned { rule: Text, triggers: List<Text>, products: List<Text> = [] }

data Plan {
  rng: random.Rng,
  uses: List<Planned> = [],
  loops: List<List<UseId>> = [],
  terms: Int = 0,
}

// One use in a pattern. Its growing trigger is listed once or twice, beside others of these sizes.
data Place { rule: Int, symbol: Int, start: Size, listings: Size, others: List<Size> }

fn Plan.term(edit self, symbol: Int, depth: Size, producer: UseId?) -> Text {
  @terms += 1
  term = "f{symbol} {"g ".repeat(depth)}{@terms}"
  if producer is some(use) { @uses[use].products.push(term) }
  term
}

fn Plan.add(edit self, rule: Int, take triggers: List<Text>) -> UseId {
  @rng.shuffle(edit triggers)
  @uses.push(Planned { rule: "R{rule}", triggers })
  @uses.size - 1
}

// The other triggers are given, or come from a helper or from a recent use of any of the loops.
fn Plan.go_on(edit self, strand: Size, place: Place, depth: Size) {
  last = @loops[strand].last()
  var triggers = List.filled(place.listings, @term(place.symbol, depth, last))
  for size in place.others {
    uses = @loops[@rng.below(@loops.size)]
    recent = uses.get(uses.size - 1 - @rng.below(3) / 2)
    producer: UseId? = match @rng.below(5) {
      0 => none
      1 => @add(@rng.below(3), [@term(@rng.below(2), @rng.below(5), recent)])
      else => recent
    }

    triggers.push(@term(@rng.below(2), size, producer))
  }

  @loops[strand].push(@add(place.rule, triggers))
}

fn is_shortest<T: Equal>(pattern: [T]) -> Bool {
  for shift in 1..pattern.size {
    if pattern[shift..] == pattern[..pattern.size - shift]
        and pattern[..shift] == pattern[pattern.size - shift..] {
      return false
    }
  }

  true
}

// There are few rules, symbols and sizes, so that a trigger often looks like the wrong one.
fn random_pattern(edit rng: random.Rng, period: Size, max_others: Size) -> List<Place> {
  loop {
    pattern = List.filled_by(period, _ => Place {
      rule: rng.below(4) / 3,
      symbol: rng.below(4) / 3,
      start: rng.below(2),
      listings: 1 + rng.below(8) / 7,
      others: List.filled_by(rng.below(max_others + 1), _ => rng.below(5)),
    })

    if is_shortest(pattern.map(place => (place.rule, place.symbol))) { return pattern }
  }
}

// One or two loops go round one pattern, of up to `max_period` uses, for so many rounds or a little
// more. One in `stalls` of their uses fails to grow, or none if that's 0.
fn Plan.add_loops(edit self, rounds: Size, max_period: Size, max_others: Size, stalls: Size = 0) {
  @loops = List.filled(1 + @rng.below(2), List<UseId>())
  period = 4 + @rng.below(max_period - 3)
  pattern = random_pattern(edit @rng, period, max_others)
  for step in 0..rounds * period + @rng.below(period) {
    place = pattern[step % period]
    for strand in 0..@loops.size {
      is_stalled = stalls > 0 and @rng.below(stalls) == 0
      @go_on(strand, place, if is_stalled { 0 } else { place.start + step / period })
    }
  }
}

fn stalling_loops(seed: u32, max_period: Size) -> Log {
  var plan = Plan { rng: random.new(seed) }
  plan.add_loops(3, max_period, 2, stalls: 20)
  plan.log()
}

fn Plan.log(self) -> Log {
  var log = Log.new()
  for use in @uses {
    log.use(use.rule, use.triggers.map(each => each[..]), use.products.map(each => each[..]))
  }

  log
}

fn Plan.expect_counted(self, rounds: Rounds) {
  counted = Set.of(find(replay(@log().text), rounds).flat_map(episode => episode.uses))
  for uses in @loops { expect uses.filter(use => not counted.has(use)) == [] }
}

// Two loops of eight, with three helpers for each use, have at most 64 uses in a round.
test "a long loop is all counted if one trigger grows, whatever the others look like" (seed: u32) {
  rounds = each(3, 4, 5)
  var plan = Plan { rng: random.new(seed) }
  plan.add_loops(rounds, 8, 3)
  plan.expect_counted(rounds)
}

test "a long loop is counted if its last round is among the 64 latest ancestors" (seed: u32) {
  period = each(16, 32, 64)
  var plan = Plan { rng: random.new(seed) }, uses = List<UseId>()
  pattern = random_pattern(edit plan.rng, period, 0)
  for step in 0..3 * period {
    var detour = uses.last()
    for _ in 1..64 / period { detour = plan.add(2, [plan.term(0, 0, detour)]) }

    place = pattern[step % period]
    own = plan.term(place.symbol, step / period, uses.last())
    uses.push(plan.add(place.rule, [own, plan.term(2 + step, 3, detour)]))
  }

  expect find(replay(plan.log().text), 3).map(episode => episode.uses) == [uses]
}

// In the round where the two triggers have one size, there are 2^32 ways through.
test "two long loops that cross at every use are followed together" {
  var plan = Plan { rng: random.new(0) }
  for step in 0..5 * 32 {
    for strand in 0..2 {
      own = plan.term(0, step / 32, Size.of(2 * step - 2 + strand))
      _ = plan.add(min(step % 32, 1), [own, plan.term(0, 2, Size.of(2 * step - 1 - strand))])
    }
  }

  expect outline(plan.log()) == [(32, 5, 320, 0)]
}

// Each use has eight triggers, of two sizes, from the eight uses before it. So there are countless
// ways to go round twice.
test "a long loop is found beside many triggers that only grow once" (seed: u32) {
  var plan = Plan { rng: random.new(seed) }
  for use in 0..100 {
    var triggers = List<Text>()
    for _ in 0..8 {
      triggers.push(plan.term(0, plan.rng.below(2), Size.of(use - 1 - plan.rng.below(8))))
    }

    _ = plan.add(0, triggers)
  }

  rounds = each(3, 5)
  plan.add_loops(rounds, 8, 2)
  plan.expect_counted(rounds)
}

// The rest of this file compares the episodes with a plain reading of README.md and NOTES.md. For
// the long patterns that aren't promised, it shares the choice of each use's trigger with the code.
data PlainEpisode { uses: List<UseId>, longest: Int, side_effects: Int = 0 }

// `back` is a chain, newest use first, and this is how much of it repeats and grows.
fn growing_length(back: [Link], period: Int) -> Int {
  var length = period
  while length < back.size {
    earlier = back[length]
    later = back[length - period]
    if earlier.rule != later.rule or earlier.head != later.head or earlier.size >= later.size {
      break
    }

    length += 1
  }

  length
}

// Growth is judged by the shortest pattern.
fn is_enough(back: [Link], period: Int, rounds: Int) -> Bool {
  kinds = back.map(link => (link.rule, link.head))
  for shorter in 1..min(period, back.size) {
    if kinds[shorter..] == kinds[..back.size - shorter] { return false }
  }

  back.size >= rounds * period
}

// The sizes of the use's other triggers, if the link's own is listed so many times.
fn other_sizes(search: Search, link: Link, listings: Size) -> List<i128>? {
  var others = search.uses[link.use].triggers.map(trigger => {
    (trigger.producer, search.terms.head(trigger.term), search.terms.size(trigger.term))
  })

  for _ in 0..listings {
    _ = others.remove(try others.find((link.producer, link.head, link.size)))
  }

  others.map(each => each.2).sorted()
}

fn others_keep_sizes(search: Search, earlier: Link, later: Link) -> Bool {
  for listings in 1..=search.uses[later.use].triggers.size {
    sizes = other_sizes(search, earlier, listings) else break
    if other_sizes(search, later, listings) == sizes { return true }
  }

  false
}

// Adds every runaway chain that ends with `back`, by trying each trigger of each use in turn. In a
// pattern of more than three uses, the other triggers have to keep their sizes.
fn add_every_chain(
  edit chains: Set<List<UseId>>,
  search: Search,
  back: [Link],
  use: UseId,
  period: Int,
  rounds: Int,
) {
  for trigger in search.uses[use].triggers {
    longer = back + [
      Link {
        use,
        rule: search.uses[use].rule,
        producer: trigger.producer,
        term: trigger.term,
        head: search.terms.head(trigger.term),
        size: search.terms.size(trigger.term),
      },
    ]
    if growing_length(longer, period) < longer.size { continue }
    if 3 < period <= back.size
        and not others_keep_sizes(search, longer[back.size], back[back.size - period]) {
      continue
    }

    if is_enough(longer, period, rounds) { chains.add(longer.map(link => link.use)) }
    if trigger.producer is some(producer) {
      add_every_chain(edit chains, search, longer, producer, period, rounds)
    }
  }
}

// The uses of each runaway chain whose pattern has this many.
fn every_chain(search: Search, period: Int, rounds: Int) -> List<List<UseId>> {
  var chains = Set<List<UseId>>()
  for last in 0..search.uses.size {
    add_every_chain(edit chains, search, [], last, period, rounds)
  }

  chains.keys()
}

// Tries every period at every use.
fn plain_chains(search: Search, rounds: Int) -> List<List<UseId>> {
  var chains = List<List<UseId>>(), depths = List<Int>()
  for use in search.uses {
    depths.push(1 + (use.triggers.filter_map(trigger => depths[try trigger.producer]).max() else 0))
  }

  for period in 1..=(depths.max() else 0) / rounds {
    chains.append(every_chain(search, period, rounds))
  }

  for lineage in Lineage.all {
    links = ancestry.links(search, lineage)
    for last in 0..links.size {
      var back = List<Link>(), next: UseId? = last
      while next is some(use) and links[use] is some(link) {
        back.push(link)
        next = link.producer
      }

      for period in 4..=back.size / rounds {
        chain = back[..growing_length(back, period)]
        if is_enough(chain, period, rounds) { chains.push(chain.map(link => link.use)) }
      }
    }
  }

  chains
}

// Merges those that belong together, directly or through others, and sorts them by first use.
fn merged(
  parts: [PlainEpisode],
  belong: fn(PlainEpisode, PlainEpisode) -> Bool,
) -> List<PlainEpisode> {
  var groups = List<List<PlainEpisode>>()
  for part in parts {
    joined = groups.filter(group => group.any(other => belong(part, other))).flat_map(each => each)
    groups.retain(group => not group.any(other => belong(part, other)))
    groups.push(joined + [part])
  }

  groups
    .map(group => PlainEpisode {
      uses: Set.of(group.flat_map(part => part.uses)).keys().sorted(),
      longest: group.map(part => part.longest).max() else 0,
    })
    .sorted_by(episode => episode.uses[0])
}

// For each use, itself and all the uses that it descends from.
fn families(search: Search) -> List<Set<UseId>> {
  var found = List<Set<UseId>>()
  for id, use in search.uses {
    var family = Set<UseId>()
    family.add(id)
    for trigger in use.triggers {
      if trigger.producer is some(producer) { family.add_all(found[producer]) }
    }

    found.push(family)
  }

  found
}

fn plain_episodes(search: Search, rounds: Int, first: UseId = 0) -> List<PlainEpisode> {
  family = families(search)
  chains = plain_chains(search, rounds).map(uses => PlainEpisode { uses, longest: uses.size })
  crossing = merged(chains, (a, b) => a.uses.any(use => b.uses.has(use)))

  var episodes = merged(crossing, (a, b) => {
    keys = [a, b].map(
      part => (
        Set.of(part.uses.map(use => search.uses[use].rule)),
        crossing.find_where(source => source.uses.any(use => family[part.uses[0]].has(use))),
      )
    )
    keys[0] == keys[1]
  })

  for id in first..search.uses.size {
    if episodes.any(episode => episode.uses.has(id)) { continue }
    last = episodes.find_last_where(episode => episode.uses.any(use => family[id].has(use)))
    if last is some(at) { episodes[at].side_effects += 1 }
  }

  episodes
}

// Each of a few strands mostly feeds on its own last product. Now and then it changes its rules,
// stops growing, or feeds on another strand, so that chains start, break and cross.
fn random_strands(seed: u32) -> Log {
  var rng = random.new(seed), log = Log.new(), open = 0
  var depths = [0; 3], periods = [1; 3], rules = [0; 3]
  for _ in 0..70 {
    strand = rng.below(3)
    match rng.below(30) {
      0 => {
        log.guess("p")
        open += 1
      }
      1 => if open > 0 {
        log.retreat(1)
        open -= 1
      }
      2..=4 => {
        periods[strand] = 1 + rng.below(2)
        rules[strand] = rng.below(3)
      }
      5..=9 => log.use("bystander", [nested("f{strand}", depths[strand])], ["x{strand}"])
      else => {
        other = rng.below(3)
        own = nested("f{strand}", depths[strand])
        second: Text = match rng.below(10) {
          0 => nested("f{other}", rng.below(depths[other] + 1))
          1 => "x{other}"
          else => "a"
        }

        rule = rules[strand] + depths[strand] % periods[strand]
        depths[strand] = if rng.below(15) == 0 { rng.below(20) } else { depths[strand] + 1 }
        log.use("R{rule}", [own, second], [nested("f{strand}", depths[strand])])
      }
    }
  }

  log
}

fn expect_plain_episodes(log: Log) {
  replayed = replay(log.text)
  for rounds in 3..=4 {
    expect plain_episodes(replayed, rounds) == find(replayed, rounds).map(episode => PlainEpisode {
      uses: episode.uses,
      longest: episode.longest.links.size,
      side_effects: episode.side_effects,
    })
  }
}

test "episodes, their uses and their side effects agree with a plain model" (seed: u32) {
  expect_plain_episodes(random_strands(seed))
}

fn plain_covered_episodes(search: Search, rounds: Int, first: UseId) -> List<PlainEpisode> {
  chains = plain_chains(search, rounds).filter(chain => chain.any(use => use >= first))
  plain_episodes(search, rounds, first).filter_map(episode => {
    own = chains.filter(chain => episode.uses.has(chain[0]))
    PlainEpisode {
      ..episode,
      uses: episode.uses.filter(use => use >= first),
      longest: try own.map(chain => chain.size).max(),
    }
  })
}

test "the episodes from any use on agree with a plain model" (seed: u32, skipped: u8) {
  for log in [random_strands(seed), random_tangle(seed)] {
    replayed = replay(log.text)
    first = Int(skipped) % (replayed.uses.size + 1)
    expect plain_covered_episodes(replayed, 3, first)
      == find_covered(replayed, 3, first).map(episode => PlainEpisode {
        uses: episode.covered_uses(),
        longest: episode.longest.links.size,
        side_effects: episode.side_effects,
      })
  }
}

// Each proof goes on from the same use of A, with a rule of its own or one that another had.
test "from any use on, a loop names the rules of its covered uses and longest chain" (
  partners: List<Choice>,
) {
  var log = Log.new()
  log.use("A", [nested("f", 0)], [nested("h", 0)])
  for partner in partners.first_items(4) {
    log.guess("p")
    for round in 0..3 + partner % 2 {
      log.use("R{partner}", [nested("h", round)], [nested("f", round + 1)])
      log.use("A", [nested("f", round + 1)], [nested("h", round + 1)])
    }

    log.retreat(1)
  }

  replayed = replay(log.text)
  family = families(replayed)
  for first in 0..replayed.uses.size {
    longest = family[first..].min_by(uses => -uses.size) else panic("a use is covered")
    behind =
      longest.map(use => replayed.uses[use].rule) + replayed.uses[first..].map(use => use.rule)
    for found in report.loops_of(replayed, find_covered(replayed, 3, first)) {
      expect Set.of(found.rules) == Set.of(behind)
    }
  }
}

test "the random strands have many episodes, with side effects and merged chains" {
  var found = List<Episode>()
  for seed in 0..10 {
    found.append(find(replay(random_strands(u32(seed)).text), 3))
  }

  expect found.size >= 30
  expect found.any(episode => episode.longest.period == 2)
  expect found.any(episode => episode.side_effects > 0)
  expect found.any(episode => episode.uses.size > 2 * episode.longest.links.size)
}

// Each use has two to four triggers, mostly from the use before it. Rules and symbols mostly follow
// a pattern, and sizes drift upward, so that only some of the ways through are runaway.
fn random_tangle(seed: u32) -> Log {
  var rng = random.new(seed), log = Log.new(), products: List<List<Text>> = [["f a", "h a"]]
  pattern = List.filled_by(1 + rng.below(3), _ => (rng.below(3), rng.below(2)))
  noise = 2 + rng.below(8)
  for n in 0..16 {
    triggers = List.filled_by(2 + rng.below(3), _ => {
      made = products[max(n - [0, 0, 0, 0, 1, 2, n][rng.below(7)], 0)]
      made[rng.below(made.size)]
    })

    products.push(List.filled_by(3, at => {
      symbol = if rng.below(4) == 0 { rng.below(2) } else { pattern[n % pattern.size].1 }
      "{["f", "h"][symbol]} {"g ".repeat(n / 2 + rng.below(noise))}{n}-{at}"
    }))

    log.use(
      "R{pattern[n % pattern.size].0}",
      triggers.map(each => each[..]),
      products[n + 1].map(each => each[..]),
    )
  }

  log
}

test "a short pattern's uses are all counted, whichever triggers it runs through" (seed: u32) {
  expect_plain_episodes(random_tangle(seed))
}

test "the random tangles often have a loop of each short pattern, and often don't" {
  tangles = List.filled_by(100, seed => replay(random_tangle(u32(seed)).text))
  for period in 1..=3 {
    expect 10 <= tangles.count(tangle => not every_chain(tangle, period, 3).is_empty()) <= 90
  }
}

test "long loops that now and then fail to grow agree with a plain model" (seed: u32) {
  expect_plain_episodes(stalling_loops(seed, 5))
}

test "the long loops that can fail to grow are often runaway, and often aren't" {
  searches = List.filled_by(50, seed => replay(stalling_loops(u32(seed), 4).text))
  expect 10 <= searches.count(each => not every_chain(each, 4, 3).is_empty()) <= 45
}
