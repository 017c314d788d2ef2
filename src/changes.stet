// Lines up the loops of two traces, or their rules, with what each costs before and after.
import ./partners { Partners }
import ./rules { RuleId }

// What each set of rules costs in one trace. A set is listed in order of its ids.
pub type Costs = Map<List<RuleId>, Int>

// A trace that doesn't have it has no rules here, and a cost of 0.
pub data Side { rules: List<RuleId> = [], cost: Int = 0 }

pub data Change { before: Side, after: Side }

pub type Status = new | worse | old | gone

pub fn Change.rise(self) -> Int { @after.cost - @before.cost }

pub fn Change.status(self) -> Status {
  if @before.rules.is_empty() { return :new }
  if @after.rules.is_empty() { return :gone }
  if @after.cost >= 2 * @before.cost { :worse } else { :old }
}

// Two sets are the same if their rules are exactly each other's partners.
pub fn line_up(take before: Costs, after: Costs, partners: Partners) -> List<Change> {
  // No cost is lost, doubled or moved to the other trace.
  claim result.sum(change => change.before.cost) == (old before).values().sum()
  claim result.sum(change => change.after.cost) == after.values().sum()

  var changes = List<Change>()
  spec total = before.values().sum()
  for rules, cost in after {
    invariant changes.sum(change => change.before.cost) + before.values().sum() == total

    counterparts = rules.filter_map(rule => partners.of_after.get(rule)).sorted()
    earlier = if counterparts.size == rules.size and before.swap_remove(counterparts) is some(was) {
      Side { rules: counterparts, cost: was }
    } else {
      Side {}
    }

    changes.push(Change { before: earlier, after: Side { rules, cost } })
  }

  changes + before.map((rules, cost) => Change { before: Side { rules, cost }, after: Side {} })
}
