// Plants loops whose uses are known, among triggers that could hide them. There are two ways to.
//
// Stages make patterns of one to four uses, each with a rule of its own. They choose where each
// other trigger comes from, such as a chain that's longer than the loop, and can make it far larger
// than the one that grows. That's what misleads a lineage. Nothing else in the log is runaway, so
// the uses that are counted have to be exactly those that were planted.
//
// A Plan makes patterns of 4 to 64 uses, from so few rules, symbols and sizes that triggers tie. It
// also lists a trigger twice, shuffles the triggers, and lets two loops feed each other. That's
// what misleads the search for long chains. But those can make other loops by chance, so a test can
// usually only ask that the planted uses are among those that are counted.
import random
import ./episodes { find, outline }
import ./expressions { UseId }
import ./logs { Log, replay }
import ./runaway { Rounds }

// Planting by stages

// Where a trigger comes from that's the same size in every round.
type Decoy =
  | given
  | made_once  // One use made it before the loop began.
  | carried    // The loop's last use made it.
  | helped     // A helper made it from the loop's last product.
  | foreign    // It's the latest product of another chain, which is longer than the loop.

type Position = Int where 0 <= it < 3
type Padding = Int where 0 <= it < 4

// One of a loop's rules. Its growing trigger stands at this position among two decoys.
data Stage { position: Position, decoys: [Decoy; 2], padding: Padding }

// Two loops of the same rules take turns. Returns the lines of their uses.
fn Log.plant_loops(edit self, stages: [Stage], rounds: Size) -> List<Int> {
  var lines = List<Int>()
  for n in 0..3 { @use("foreign", ["tick {n}"], ["tick {n + 1}"]) }

  var tick = 3, made = Set<Text>()
  for step in 0..rounds * stages.size {
    stage = stages[step % stages.size]
    for seed in 0..2 {
      own = growing_term(stages, step, seed)
      var triggers = List<Text>()
      for at, decoy in stage.decoys {
        term = decoy_term(stages, step, seed, at)
        match decoy {
          :given => @given([term])
          :made_once => if made.add(term) { @use("once", ["tick {tick}"], [term]) }
          :carried => {}
          :helped => @use("helper{step}", [own], [term])
          :foreign => {
            @use("foreign", ["tick {tick}"], ["tick {tick + 1}", term])
            tick += 1
          }
        }

        triggers.push(term)
      }

      triggers.insert(stage.position, own)
      var products: List<Text> = [growing_term(stages, step + 1, seed)]
      for at, decoy in stages[(step + 1) % stages.size].decoys {
        if decoy is :carried { products.push(decoy_term(stages, step + 1, seed, at)) }
      }

      @use("R{step % stages.size}", triggers, products)
      lines.push(@text.count("\n") - products.size - 1)
    }
  }

  lines
}

fn growing_term(stages: [Stage], step: Size, seed: Int) -> Text {
  "f {"g ".repeat(step / stages.size)}{seed}-{step % stages.size}"
}

fn decoy_term(stages: [Stage], step: Size, seed: Int, at: Int) -> Text {
  stage = stages[step % stages.size]
  count = if stage.decoys[at] is :given | :made_once { step % stages.size } else { step }
  "f {"pad ".repeat(3 * stage.padding + seed)}{seed}-{at}-{count}"
}

test "triggers that don't grow never hide any of a loop's uses" (first: Stage, rest: List<Stage>) {
  var log = Log.new()
  lines = log.plant_loops([first] + rest.first_items(3), 3)

  replayed = replay(log.text)
  runaway = find(replayed, 3).flat_map(episode => episode.uses.map(use => replayed.uses[use].line))
  expect runaway.sorted() == lines
}

// Planting by a Plan

// A use that's yet to be written, so that later ones can still ask it for products.
data Planned { rule: Text, triggers: List<Text>, products: List<Text> = [] }

data Plan {
  rng: random.Rng,
  uses: List<Planned> = [],
  loops: List<List<UseId>> = [],
  terms: Int = 0,
}

// One use in a pattern. Its growing trigger is listed once or twice, beside others of these sizes.
data Place { rule: Int, symbol: Int, start: Size, listings: Size, others: List<Size> }

fn Plan.term(edit self, symbol: Int, depth: Size, producer: UseId?) -> Text {
  @terms += 1
  term = "f{symbol} {"g ".repeat(depth)}{@terms}"
  if producer is some(use) { @uses[use].products.push(term) }
  term
}

fn Plan.add(edit self, rule: Int, take triggers: List<Text>) -> UseId {
  @rng.shuffle(edit triggers)
  @uses.push(Planned { rule: "R{rule}", triggers })
  @uses.size - 1
}

// The other triggers are given, or come from a helper or from a recent use of any of the loops.
fn Plan.go_on(edit self, strand: Size, place: Place, depth: Size) {
  last = @loops[strand].last()
  var triggers = List.filled(place.listings, @term(place.symbol, depth, last))
  for size in place.others {
    uses = @loops[@rng.below(@loops.size)]
    recent = uses.get(uses.size - 1 - @rng.below(3) / 2)
    producer: UseId? = match @rng.below(5) {
      0 => none
      1 => @add(@rng.below(3), [@term(@rng.below(2), @rng.below(5), recent)])
      else => recent
    }

    triggers.push(@term(@rng.below(2), size, producer))
  }

  @loops[strand].push(@add(place.rule, triggers))
}

fn is_shortest<T: Equal>(pattern: [T]) -> Bool {
  for shift in 1..pattern.size {
    if pattern[shift..] == pattern[..pattern.size - shift]
        and pattern[..shift] == pattern[pattern.size - shift..] {
      return false
    }
  }

  true
}

// There are few rules, symbols and sizes, so that a trigger often looks like the wrong one.
fn random_pattern(edit rng: random.Rng, period: Size, max_others: Size) -> List<Place> {
  loop {
    pattern = List.filled_by(period, _ => Place {
      rule: rng.below(4) / 3,
      symbol: rng.below(4) / 3,
      start: rng.below(2),
      listings: 1 + rng.below(8) / 7,
      others: List.filled_by(rng.below(max_others + 1), _ => rng.below(5)),
    })

    if is_shortest(pattern.map(place => (place.rule, place.symbol))) { return pattern }
  }
}

// One or two loops go round one pattern, of up to `max_period` uses, for so many rounds or a little
// more. One in `stalls` of their uses fails to grow, or none if that's 0.
fn Plan.add_loops(edit self, rounds: Size, max_period: Size, max_others: Size, stalls: Size = 0) {
  @loops = List.filled(1 + @rng.below(2), List<UseId>())
  period = 4 + @rng.below(max_period - 3)
  pattern = random_pattern(edit @rng, period, max_others)
  for step in 0..rounds * period + @rng.below(period) {
    place = pattern[step % period]
    for strand in 0..@loops.size {
      is_stalled = stalls > 0 and @rng.below(stalls) == 0
      @go_on(strand, place, if is_stalled { 0 } else { place.start + step / period })
    }
  }
}

fn Plan.log(self) -> Log {
  var log = Log.new()
  for use in @uses {
    log.use(use.rule, use.triggers.map(each => each[..]), use.products.map(each => each[..]))
  }

  log
}

// Loops that are planted, and then made to stall, so that only a model can say what's runaway.
pub fn stalling_loops(seed: u32, max_period: Size) -> Log {
  var plan = Plan { rng: random.new(seed) }
  plan.add_loops(3, max_period, 2, stalls: 20)
  plan.log()
}

fn Plan.expect_counted(self, rounds: Rounds) {
  counted = Set.of(find(replay(@log().text), rounds).flat_map(episode => episode.uses))
  for uses in @loops { expect uses.filter(use => not counted.has(use)) == [] }
}

// Two loops of eight, with three helpers for each use, have at most 64 uses in a round.
test "a long loop is all counted if one trigger grows, whatever the others look like" (seed: u32) {
  rounds = each(3, 4, 5)
  var plan = Plan { rng: random.new(seed) }
  plan.add_loops(rounds, 8, 3)
  plan.expect_counted(rounds)
}

test "a long loop is counted if its last round is among the 64 latest ancestors" (seed: u32) {
  period = each(16, 32, 64)
  var plan = Plan { rng: random.new(seed) }, uses = List<UseId>()
  pattern = random_pattern(edit plan.rng, period, 0)
  for step in 0..3 * period {
    var detour = uses.last()
    for _ in 1..64 / period { detour = plan.add(2, [plan.term(0, 0, detour)]) }

    place = pattern[step % period]
    own = plan.term(place.symbol, step / period, uses.last())
    uses.push(plan.add(place.rule, [own, plan.term(2 + step, 3, detour)]))
  }

  expect find(replay(plan.log().text), 3).map(episode => episode.uses) == [uses]
}

// In the round where the two triggers have one size, there are 2^32 ways through.
test "two long loops that cross at every use are followed together" {
  var plan = Plan { rng: random.new(0) }
  for step in 0..5 * 32 {
    for strand in 0..2 {
      own = plan.term(0, step / 32, Size.of(2 * step - 2 + strand))
      _ = plan.add(min(step % 32, 1), [own, plan.term(0, 2, Size.of(2 * step - 1 - strand))])
    }
  }

  expect outline(plan.log()) == [(32, 5, 320, 0)]
}

// Each use has eight triggers, of two sizes, from the eight uses before it. So there are countless
// ways to go round twice.
test "a long loop is found beside many triggers that only grow once" (seed: u32) {
  var plan = Plan { rng: random.new(seed) }
  for use in 0..100 {
    var triggers = List<Text>()
    for _ in 0..8 {
      triggers.push(plan.term(0, plan.rng.below(2), Size.of(use - 1 - plan.rng.below(8))))
    }

    _ = plan.add(0, triggers)
  }

  rounds = each(3, 5)
  plan.add_loops(rounds, 8, 2)
  plan.expect_counted(rounds)
}
