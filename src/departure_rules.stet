// The terms that the claims about departures are written in.
part of departures

// A use of `feeder` produced one of this use's triggers.
spec fn is_fed_by(use: Use, feeder: Int, search: Search) -> Bool {
  any trigger in use.triggers {
    trigger.producer is some(producer)
      and producer < search.uses.size
      and search.uses[producer].rule == feeder
  }
}

spec fn has_fed(feeder: Int, rule: Int, search: Search) -> Bool {
  any use in search.uses { use.rule == rule and is_fed_by(use, feeder, search) }
}

spec fn is_newly_fed_by(
  use: Use,
  feeder: RuleId,
  before: Search,
  after: Search,
  partners: Partners,
) -> Bool {
  is_fed_by(use, feeder, after)
    and not (partners.of_after.get(feeder) is some(source)
      and partners.of_after.get(use.rule) is some(target)
      and has_fed(source, target, before))
}

spec fn departs(id: Int, before: Search, after: Search, partners: Partners) -> Bool {
  0 <= id < after.uses.size
    and (not partners.of_after.has(after.uses[id].rule) or any feeder: RuleId {
      is_newly_fed_by(after.uses[id], feeder, before, after, partners)
    })
}

// The use is that one, or descends from it through any triggers.
spec fn stems_from(use: Int, ancestor: Int, search: Search) -> Bool {
  decreases use
  claim if result { ancestor <= use }

  use == ancestor
    or 0 <= use < search.uses.size and any trigger in search.uses[use].triggers {
      trigger.producer is some(producer)
        and producer < use
        and stems_from(producer, ancestor, search)
    }
}

// It's the earliest departure among the use and its ancestors.
spec fn is_charged_to(
  use: Int,
  first: Int,
  before: Search,
  after: Search,
  partners: Partners,
) -> Bool {
  departs(first, before, after, partners)
    and stems_from(use, first, after)
    and every other in 0..first {
      not (departs(other, before, after, partners) and stems_from(use, other, after))
    }
}

spec fn is_charged_to_rule(
  use: Int,
  rule: Int,
  before: Search,
  after: Search,
  partners: Partners,
) -> Bool {
  any first, each in after.uses {
    each.rule == rule and is_charged_to(use, first, before, after, partners)
  }
}

// Each use has the earliest departure that it stems from, or none if it stems from none.
spec fn are_charges(found: [UseId?], before: Search, after: Search, partners: Partners) -> Bool {
  every use, charge in found {
    (if charge is some(first) {
      departs(first, before, after, partners) and stems_from(use, first, after)
    })
      and every other: Int {
        if stems_from(use, other, after) and departs(other, before, after, partners) {
          charge is some(first) and first <= other
        }
      }
  }
}

spec fn lists_feeds(known: Feeds, search: Search) -> Bool {
  every feeder: RuleId, rule: RuleId { known.has((feeder, rule)) == has_fed(feeder, rule, search) }
}

proof fn charges_are_exact(found: [UseId?], before: Search, after: Search, partners: Partners) {
  require found.size == after.uses.size, are_charges(found, before, after, partners)
  claim every use, charge in found {
    every first: Int {
      is_charged_to(use, first, before, after, partners) == (charge == first)
    }
  }

  claim every use, charge in found {
    every rule: RuleId {
      is_charged_to_rule(use, rule, before, after, partners)
        == (charge is some(first) and after.uses[first].rule == rule)
    }
  }
}
