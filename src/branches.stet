// The tree of the prover's guesses, and which branch each rule use is charged to.
import ./terms { TermId }

// Branches are numbered in the order that they were opened, and the root is 0.
pub type BranchId = Size

pub data Literal { atom: TermId, is_negated: Bool }

pub data Branch {
  parent: BranchId?,
  line: Int,               // The line of the log that opened it.
  level: Size,             // The prover's own count of its open scopes.
  guess: Literal? = none,  // A scope that the prover's caller asked for has none.
  has_conflict: Bool = false,
  discarded_at: Int? = none,  // The line of the retreat that left it.
  uses: Int = 0,
}

pub type Branches {
  pub readonly all: List<Branch>,
  pub readonly path: List<BranchId>,     // From the root to the branch that's being explored.
  pub readonly charges: List<BranchId>,  // The branch of each use, in the order of the log.
}
  claim @path.size > 0 and @path[0] == 0
  claim every id in @path { id < @all.size }

  // A branch is discarded exactly when the prover is no longer in it.
  claim every id, branch in @all { (branch.discarded_at is none) == @path.has(id) }
  claim every i in 0..@path.size {
    every j in 0..i { @path[j] < @path[i] }
  }

  // Each use is counted by its own branch and by no other, so none is lost or counted twice.
  claim every id in @charges { id < @all.size }
  claim every id, branch in @all { branch.uses == @charges.count(charged => charged == id) }
  claim @all.sum(branch => branch.uses) == @charges.size

  // A charge is never moved to another branch.
  claim every method { (old @charges).is_prefix_of(@charges) }

pub fn Branches.new() -> Branches {
  Branches { all: [Branch { parent: none, line: 1, level: 0 }], path: [0], charges: [] }
}

pub fn Branches.current(self) -> BranchId { @path[@path.size - 1] }

pub fn Branches.level(self) -> Size { @all[@current()].level }

pub fn Branches.is_discarded(self, id: BranchId) -> Bool { @all[id].discarded_at is not none }

pub spec fn Branches.is_live(self, use: Size) -> Bool {
  use < @charges.size and @path.has(@charges[use])
}

// A solver stands at this position on the path, at this level. It's the one that's running, or one
// that was left there when a helper began. The root's first branch is the main solver's own.
pub spec fn Branches.has_solver_at(self, at: Int, level: Size) -> Bool {
  0 <= at < @path.size
    and @all[@path[at]].level == level
    and (at == @path.size - 1 or (at > 0 and @all[@path[at + 1]].level == 1))
}

pub spec fn Branches.has_solver(self, level: Size) -> Bool {
  any at in 0..@path.size { @has_solver_at(at, level) }
}

// The path without the helpers that are inside the nearest solver at this level, if there is one.
pub spec fn Branches.path_to_solver(self, level: Size) -> [BranchId] {
  at = range_list(0, @path.size).find_last_where(each => @has_solver_at(each, level))
    else return @path
  @path[..at + 1]
}

// Some helper solvers, and how many branches they have open.
pub data Helpers { count: Size, branches: Size }

// The helpers that are inside the nearest solver at this level, or none if no solver is at it.
pub fn Branches.helpers_inside(self, level: Size) -> Helpers? {
  claim (result is not none) == @has_solver(level)
  claim if result is some(helpers) {
    helpers.branches < @path.size
      and @path_to_solver(level) == @path[..@path.size - helpers.branches]
  }

  if level == @level() { return Helpers { count: 0, branches: 0 } }

  var count = 0
  for first in reverse 2..@path.size {
    if @all[@path[first]].level != 1 { continue }
    count += 1
    if @all[@path[first - 1]].level == level {
      return Helpers { count, branches: @path.size - first }
    }
  }

  none
}

pub fn Branches.open(edit self, level: Size, line: Int) {
  claim @path == old @path + [old @all.size]
  claim @all == old @all + [Branch { parent: (old self).current(), line, level }]
  claim @charges == old @charges

  parent = @current()
  @path.push(@all.size)
  @all.push(Branch { parent, line, level })
}

// Leaves the innermost `count` branches.
pub fn Branches.retreat(edit self, count: Size, line: Int) {
  require count < @path.size
  claim @path == (old @path)[..old @path.size - count]
  claim @charges == old @charges and @all.size == old @all.size

  for done in 0..count {
    invariant @path == (old @path)[..old @path.size - done]

    @leave(line)
  }
}

fn Branches.leave(edit self, line: Int) {
  require @path.size > 1

  @all[@current()].discarded_at = line
  @path.truncate(@path.size - 1)
}

pub fn Branches.charge_use(edit self) {
  claim @charges == old @charges + [(old self).current()]
  claim @path == old @path

  id = @current()
  @all[id].uses += 1
  @charges.push(id)
}

pub fn Branches.note_guess(edit self, guess: Literal) { @all[@current()].guess = guess }

pub fn Branches.note_conflict(edit self) { @all[@current()].has_conflict = true }

// For each branch, the uses that are charged to it or to any branch below it.
pub fn Branches.subtree_uses(self) -> List<Int> {
  var totals = @all.map(branch => branch.uses)
  for id, branch in reverse @all {
    if branch.parent is some(parent) { totals[parent] += totals[id] }
  }

  totals
}
