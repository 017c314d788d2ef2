// What each of the log's identifiers stands for now, and which rule use produced it.
import ./branches { BranchId, Branches }
import ./terms { TermId }

// Expressions and uses are each numbered from 0, in the order of the log.
pub type ExpressionId = Size
pub type UseId = Size

pub type Origin =
  | given(BranchId)  // It entered the search outside any rule use.
  | rule(UseId)
  | theory(UseId)

pub data Expression {
  term: TermId,
  origin: Origin? = none,
  // The branch in which it entered the search. A later origin can be in a deeper one.
  entered: BranchId? = none,
}

pub type Expressions { pub readonly all: List<Expression>, names: Map<List<u8>, ExpressionId> }
  claim every _, id in @names { id < @all.size }

pub fn Expressions.new() -> Expressions { Expressions { all: [], names: Map() } }

pub fn Expressions.find(self, name: [u8]) -> ExpressionId? { @names.get(name) }

pub fn Expressions.declare(edit self, name: [u8], term: TermId) {
  // Whatever the name stood for, it's now a new expression with no ancestry.
  claim @find(name) == old @all.size
  claim @all == old @all + [Expression { term, origin: none }]
  claim every other: List<u8> {
    if other != name { @find(other) == (old self).find(other) }
  }

  @names[name] = @all.size
  @all.push(Expression { term })
}

// A number's value comes on the line after its declaration, before anything is built from it.
pub fn Expressions.set_term(edit self, id: ExpressionId, term: TermId) { @all[id].term = term }

// Z3 may keep an expression through a retreat, and bring it back without declaring it again. So
// an origin only counts for as long as its branch does.
fn Expressions.live_origin(self, id: ExpressionId, branches: Branches) -> Origin? {
  origin = try @all[id].origin
  branch = match origin {
    :given(branch) => branch
    :rule(use) | :theory(use) => branches.charges[use]
  }

  if branches.is_discarded(branch) { none } else { origin }
}

pub fn Expressions.is_in_search(self, id: ExpressionId, branches: Branches) -> Bool {
  @all[id].entered is some(branch) and not branches.is_discarded(branch)
}

// Records that the expression has entered the search, unless it was there already. Z3 logs each
// simplification as a theory's step, just before the rule whose result was being simplified, so a
// theory gives way to any other origin.
pub fn Expressions.introduce(edit self, id: ExpressionId, origin: Origin, branches: Branches) {
  is_new = match @live_origin(id, branches) {
    none => true
    some(:theory(_)) => origin is not :theory(_)
    some(:given(_) | :rule(_)) => false
  }

  if is_new { @all[id].origin = origin }
  if not @is_in_search(id, branches) { @all[id].entered = branches.current() }
}

pub fn Expressions.producer(self, id: ExpressionId, branches: Branches) -> UseId? {
  // A use is named if, and only if, it's the origin and the prover is still in its branch.
  claim if @all[id].origin is some(:rule(use) | :theory(use)) {
    if branches.path.has(branches.charges[use]) { result == use } else { result is none }
  } else {
    result is none
  }

  match try @live_origin(id, branches) {
    :given(_) => none
    :rule(use) | :theory(use) => use
  }
}
