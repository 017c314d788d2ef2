// Pairs the rules of two traces, though an edit may have renamed them.
import ./rules { Identity, RuleId }
import ./search { Search }
import ./terms { Terms }

// Each map takes a rule of that trace to its partner in the other.
pub type Partners {
  pub readonly of_before: Map<RuleId, RuleId> = Map(),
  pub readonly of_after: Map<RuleId, RuleId> = Map(),
}
  // Rules are paired one to one.
  claim every rule, partner in @of_before { @of_after.get(partner) == rule }
  claim every rule, partner in @of_after { @of_before.get(partner) == rule }

pub fn Partners.of(before: Search, after: Search) -> Partners {
  var shapes = Terms.new()
  earlier = before.rule_identities(edit shapes)
  pair(earlier, after.rule_identities(edit shapes))
}

fn pair(before: [Identity], after: [Identity]) -> Partners {
  var partners = Partners {}
  partners.pair_by(before, after, each => each.name)
  partners.pair_by(before, after, each => each.shape)
  partners
}

// Pairs the remaining rules that have the same key, in order.
fn Partners.pair_by<K: Key + Copy>(
  edit self,
  before: [Identity],
  after: [Identity],
  key_of: fn(Identity) -> K?,
) {
  var waiting = Map<K, List<RuleId>>()  // The earliest is last.
  for each in reverse before {
    if not @of_before.has(each.rule) and key_of(each) is some(key) {
      waiting.get_or_insert(key, []).push(each.rule)
    }
  }

  for each in after {
    if @of_after.has(each.rule) { continue }

    key = key_of(each) else continue
    edit candidates = waiting.get(key) else continue
    @add(candidates.pop() else continue, each.rule)
  }
}

fn Partners.add(edit self, before: RuleId, after: RuleId) {
  require not @of_before.has(before), not @of_after.has(after)

  @of_before[before] = after
  @of_after[after] = before
}
