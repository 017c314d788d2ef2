// Finds the uses at which the later search first does something that the earlier one never did.
part departure_rules

import ./expressions { UseId }
import ./partners { Partners }
import ./rules { RuleId }
import ./search { Search, Use }

// The departures of one rule that have charges.
pub data Departure {
  first: UseId,
  uses: Int,             // How many are charged to them all.
  feeders: Set<RuleId>,  // The rules that newly feed the first.
}

// A rule, and one that it has fed.
type Feeds = Set<(RuleId, RuleId)>

// Has each rule whose departures have charges.
pub fn find(before: Search, after: Search, partners: Partners) -> Map<RuleId, Departure> {
  // A rule counts just the uses whose earliest departure is one of its own.
  claim every rule: RuleId {
    (result.get(rule)?.uses else 0) == range_list(0, after.uses.size)
      .count(use => is_charged_to_rule(use, rule, before, after, partners))
  }

  // The use that's shown is a departure of that rule, and no other departure is behind it.
  claim every rule, departure in result {
    is_charged_to(departure.first, departure.first, before, after, partners)
      and after.uses[departure.first].rule == rule
      and every feeder: RuleId {
        departure.feeders.has(feeder)
          == is_newly_fed_by(after.uses[departure.first], feeder, before, after, partners)
      }
  }

  // No use is counted twice, and a search never departs from itself.
  claim result.values().sum(departure => departure.uses) <= after.uses.size
  claim if after.uses == before.uses
      and every use in after.uses { partners.of_after.get(use.rule) == use.rule } {
    result.is_empty()
  }

  known = feeds_in(before)
  found = charges(proof_only(before), after, known, partners)
  proof charges_are_exact(found, before, after, partners)

  var by_rule = Map<RuleId, Departure>()
  for id, charge in found {
    invariant by_rule.values().sum(departure => departure.uses) <= id

    first = charge else continue
    use = after.uses[first]
    if not by_rule.has(use.rule) {
      feeders = Set.of(new_feeders(use, proof_only(before), after, known, partners))
      by_rule[use.rule] = Departure { first, uses: 0, feeders }
    }

    by_rule[use.rule].uses += 1
  }

  by_rule
}

// The rule that produced each of the use's triggers, apart from those that were given.
fn feeders_of(use: Use, search: Search) -> List<RuleId> {
  claim every feeder: RuleId { result.has(feeder) == is_fed_by(use, feeder, search) }

  use.triggers.filter_map(trigger => search.uses[try trigger.producer].rule)
}

fn feeds_in(search: Search) -> Feeds {
  claim lists_feeds(result, search)

  var feeds: Feeds = Set()
  for id, use in search.uses {
    invariant every feeder: RuleId, rule: RuleId {
      feeds.has((feeder, rule)) == any earlier in search.uses[..id] {
        earlier.rule == rule and is_fed_by(earlier, feeder, search)
      }
    }

    feeds.extend(feeders_of(use, search).map(feeder => (feeder, use.rule)))
  }

  feeds
}

fn new_feeders(
  use: Use,
  before: ProofOnly<Search>,
  after: Search,
  known: Feeds,
  partners: Partners,
) -> List<RuleId> {
  proved require lists_feeds(known, before)
  claim every feeder: RuleId {
    result.has(feeder) == is_newly_fed_by(use, feeder, before, after, partners)
  }

  claim result.is_empty()
    == every feeder: RuleId { not is_newly_fed_by(use, feeder, before, after, partners) }

  feeders_of(use, after).filter(feeder => {
    not (partners.of_after.get(feeder) is some(source)
      and partners.of_after.get(use.rule) is some(target)
      and known.has((source, target)))
  })
}

// For each use, the earliest departure among itself and its ancestors.
fn charges(
  before: ProofOnly<Search>,
  after: Search,
  known: Feeds,
  partners: Partners,
) -> List<UseId?> {
  proved require lists_feeds(known, before)
  claim result.size == after.uses.size and are_charges(result, before, after, partners)
  claim every charge in result {
    if charge is some(first) { result[first] == first }
  }

  var found = List<UseId?>()
  for id, use in after.uses {
    invariant found.size == id and are_charges(found, before, after, partners)

    var candidates = use.triggers.filter_map(trigger => found[try trigger.producer])
    if not partners.of_after.has(use.rule)
        or not new_feeders(use, before, after, known, partners).is_empty() {
      candidates.push(id)
    }

    found.push(candidates.min())
  }

  found
}
