// Finds the uses at which the later search first does something that the earlier one never did.
import ./expressions { UseId }
import ./partners { Partners }
import ./rules { RuleId }
import ./search { Search, Use }

// The departures of one rule that have charges.
pub data Departure {
  first: UseId,
  uses: Int,              // How many are charged to them all.
  feeders: List<RuleId>,  // The rules that newly feed the first.
}

// A rule, and one that it has fed.
type Feeds = Set<(RuleId, RuleId)>

// Returns them in order of their first uses.
pub fn find(before: Search, after: Search, partners: Partners) -> List<Departure> {
  known = feeds_in(before)
  var by_rule = Map<RuleId, Departure>()
  for charge in charges(after, known, partners) {
    first = charge else continue
    use = after.uses[first]
    by_rule.get_or_insert_by(use.rule, () => Departure {
      first,
      uses: 0,
      feeders: Set.of(new_feeders(use, after, known, partners)).keys(),
    }).uses += 1
  }

  by_rule.values()
}

// The rule that produced each of the use's triggers, apart from those that were given.
fn feeders_of(use: Use, search: Search) -> List<RuleId> {
  use.triggers.filter_map(trigger => search.uses[try trigger.producer].rule)
}

fn feeds_in(search: Search) -> Feeds {
  var feeds: Feeds = Set()
  for use in search.uses {
    for feeder in feeders_of(use, search) { feeds.add((feeder, use.rule)) }
  }

  feeds
}

fn new_feeders(use: Use, after: Search, known: Feeds, partners: Partners) -> List<RuleId> {
  feeders_of(use, after).filter(feeder => {
    not (partners.of_after.get(feeder) is some(source)
      and partners.of_after.get(use.rule) is some(target)
      and known.has((source, target)))
  })
}

// For each use, the earliest departure among itself and its ancestors.
fn charges(after: Search, known: Feeds, partners: Partners) -> List<UseId?> {
  var found = List<UseId?>()
  for id, use in after.uses {
    var candidates = use.triggers.filter_map(trigger => found[try trigger.producer])
    if not partners.of_after.has(use.rule)
        or not new_feeders(use, after, known, partners).is_empty() {
      candidates.push(id)
    }

    found.push(candidates.min())
  }

  found
}
