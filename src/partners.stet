// Pairs the rules of two traces, though an edit may have renamed them.
import ./rules { Identity, RuleId }
import ./search { Search }
import ./terms { Terms }

// Each map takes a rule of that trace to its partner in the other.
pub type Partners {
  pub readonly of_before: Map<RuleId, RuleId> = Map(),
  pub readonly of_after: Map<RuleId, RuleId> = Map(),
}
  // Rules are paired one to one.
  claim every rule, partner in @of_before { @of_after.get(partner) == rule }
  claim every rule, partner in @of_after { @of_before.get(partner) == rule }

pub fn Partners.of(before: Search, after: Search) -> Partners {
  var shapes = Terms.new()
  earlier = before.rule_identities(edit shapes)
  pair(earlier, after.rule_identities(edit shapes))
}

spec fn are_alike(earlier: Identity, later: Identity) -> Bool {
  (earlier.name is not none and earlier.name == later.name)
    or (earlier.shape is not none and earlier.shape == later.shape)
}

fn pair(before: [Identity], after: [Identity]) -> Partners {
  // Partners have a name or a shape in common, and no two rules that do are both left over.
  claim every rule, partner in result.of_before {
    any earlier in before {
      earlier.rule == rule
        and any later in after { later.rule == partner and are_alike(earlier, later) }
    }
  }

  claim every earlier in before {
    every later in after {
      if are_alike(earlier, later) {
        result.of_before.has(earlier.rule) or result.of_after.has(later.rule)
      }
    }
  }

  var partners = Partners {}
  partners.pair_by(before, after, each => each.name)
  partners.pair_by(before, after, each => each.shape)
  partners
}

// Pairs the remaining rules that have the same key, in order.
fn Partners.pair_by<K: Key + Copy>(
  edit self,
  before: [Identity],
  after: [Identity],
  key_of: fn(Identity) -> K?,
) {
  claim every rule, partner in (old self).of_before { @of_before.get(rule) == partner }
  claim every rule, partner in @of_before {
    (old self).of_before.get(rule) == partner or any earlier in before {
      earlier.rule == rule
        and key_of(earlier) is not none
        and any later in after { later.rule == partner and key_of(later) == key_of(earlier) }
    }
  }

  claim every earlier in before {
    every later in after {
      if key_of(earlier) is not none and key_of(earlier) == key_of(later) {
        @of_before.has(earlier.rule) or @of_after.has(later.rule)
      }
    }
  }

  var waiting = Map<K, List<RuleId>>()  // The earliest is last.
  for at, each in reverse before {
    invariant every key, rules in waiting {
      every rule in rules {
        any earlier in before { earlier.rule == rule and key_of(earlier) == key }
      }
    }

    invariant every earlier in before[at..] {
      if key_of(earlier) is some(key) {
        @of_before.has(earlier.rule)
          or (waiting.get(key) is some(rules) and rules.has(earlier.rule))
      }
    }

    if not @of_before.has(each.rule) and key_of(each) is some(key) {
      waiting.get_or_insert(key, []).push(each.rule)
    }
  }

  for at, each in after {
    invariant every key, rules in waiting {
      every rule in rules {
        any earlier in before { earlier.rule == rule and key_of(earlier) == key }
      }
    }

    invariant every earlier in before {
      if key_of(earlier) is some(key) {
        @of_before.has(earlier.rule)
          or (waiting.get(key) is some(rules) and rules.has(earlier.rule))
      }
    }

    invariant every later in after[..at] {
      if key_of(later) is some(key) and waiting.get(key) is some(rules) {
        @of_after.has(later.rule) or rules.is_empty()
      }
    }

    if @of_after.has(each.rule) { continue }

    key = key_of(each) else continue
    edit candidates = waiting.get(key) else continue
    @add(candidates.pop() else continue, each.rule)
  }
}

fn Partners.add(edit self, before: RuleId, after: RuleId) {
  require not @of_before.has(before), not @of_after.has(after)

  @of_before[before] = after
  @of_after[after] = before
}
