// Notices work that's done again after being discarded.
import ./branches { Branches }
import ./expressions { UseId }
import ./rules { RuleId }
import ./terms { TermId }

// Two uses do the same work if their formulas and bindings read the same, whatever their
// identifiers. A theory has no quantifier, so its formula is the fact that its step adds, if the
// log names that.
pub data Work {
  rule: RuleId,
  formula: TermId?,
  bindings: List<TermId>,
  // These two only tell a theory's steps apart.
  axiom: Size? = none,
  triggers: List<TermId> = [],
}

// A step that names nothing can't be known to be the same as another.
fn Work.is_known(self) -> Bool {
  @formula is not none or not @bindings.is_empty() or not @triggers.is_empty()
}

// Of the uses that did some work, `lasting` is the one that will be the last to be discarded.
data Done { first: UseId, lasting: UseId }

pub type Repeats {
  done: Map<Work, Done> = Map(),
  pub readonly works: ProofOnly<List<Work>> = proof_only([]),  // Each use's, in the log's order.
}
  claim every work, done in @done {
    done.first <= done.lasting < @works.size
      and @works[done.first] == work
      and @works[done.lasting] == work
  }
  claim every use, work in @works { @done.get(work) is some(done) and done.first <= use }

pub fn Repeats.new() -> Repeats { Repeats {} }

// While any use of some work stands, so does its lasting use, in that branch or one above it.
pub spec fn Repeats.tracks(self, branches: Branches) -> Bool {
  @works.size == branches.charges.size and every use, work in @works {
    if branches.is_live(use) {
      @done.get(work) is some(done)
        and branches.is_live(done.lasting)
        and branches.charges[done.lasting] <= branches.charges[use]
    }
  }
}

// Work is a repeat exactly when it was done before, and all of that has been discarded. It's then a
// repeat of the first use that did it.
pub spec fn Repeats.is_verdict(self, repeat_of: UseId?, work: Work, branches: Branches) -> Bool {
  is_discarded = every use, earlier in @works {
    if earlier == work { not branches.is_live(use) }
  }

  is_named = work.formula is not none or work.bindings.size > 0 or work.triggers.size > 0
  if is_named and is_discarded and @works.has(work) {
    repeat_of is some(first)
      and first < @works.size
      and @works[first] == work
      and every use in 0..first { @works[use] != work }
  } else {
    repeat_of is none
  }
}

// Notes the work of the use that's about to be charged, and returns the use that it repeats.
pub fn Repeats.note(edit self, work: Work, branches: Branches) -> UseId? {
  proved require @tracks(branches)
  claim @works == old @works + [work]
  claim (old self).is_verdict(result, work, branches)
  claim every charged: Branches {
    if charged.path == branches.path
        and charged.charges == branches.charges + [branches.current()] {
      @tracks(charged)
    }
  }

  use = branches.charges.size
  @works = proof_only(@works + [work])
  edit done = @done.get_or_insert(work, Done { first: use, lasting: use })
  if done.lasting == use or not branches.is_discarded(branches.charges[done.lasting]) {
    return none
  }

  done.lasting = use
  if work.is_known() { done.first } else { none }
}
