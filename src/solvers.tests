// Compares how [push] and [pop] are read with a plain model, which keeps the solvers apart.
import random
import ./search { Damage, Problem, Search }

data Model {
  solvers: List<List<Int>> = [[]],  // Each one's open branches. The main solver is first.
  discarded_at: List<Int?> = [none],
  ended: List<Int> = [],  // For each helper that ended with no [pop], the line that showed it.
}

fn Model.level(self) -> Int { @solvers[@solvers.size - 1].size }

// A helper ends with its last branch.
fn Model.leave_branch(edit self, line: Int) {
  branch = @solvers[@solvers.size - 1].pop() else panic("no branch is open")
  @discarded_at[branch] = line
  if @level() == 0 and @solvers.size > 1 { _ = @solvers.pop() }
}

fn Model.return_to(edit self, level: Int, line: Int) {
  nearest = @solvers.find_last_where(solver => solver.size == level)
    else fail Problem.wrong_level(level, @level())
  while @solvers.size > nearest + 1 {
    @ended.push(line)
    for _ in 0..@level() { @leave_branch(line) }
  }
}

fn Model.push(edit self, level: Int, line: Int) {
  if level == 0 and @level() > 0 { @solvers.push([]) }
  @return_to(level, line)
  @solvers[@solvers.size - 1].push(@discarded_at.size)
  @discarded_at.push(none)
}

fn Model.pop(edit self, count: Int, level: Int, line: Int) {
  @return_to(level, line)
  if count > level { fail Problem.too_far(count, level) }
  for _ in 0..count { @leave_branch(line) }
}

fn refusal(edit search: Search, line: Str) -> Damage? {
  search.read_line(line) catch damage { return damage }
  none
}

// A line that's refused changes nothing, so the trace can go on.
test "each [push] and [pop] is applied to the nearest solver at its level" (seed: u32) {
  var rng = random.new(seed), model = Model {}, found = Search.new()
  for line in 1..=200 {
    level = [0, model.level(), rng.below(5)][rng.below(3)]
    count: Int? = if rng.below(4) == 0 { rng.below(4) } else { none }
    text: Text = if count is some(n) { "[pop] {n} {level}" } else { "[push] {level}" }

    var next = model
    {
      if count is some(n) { next.pop(n, level, line) } else { next.push(level, line) }
    } catch problem {
      expect refusal(edit found, text) == Damage { line, problem }
      continue
    }

    model = next
    found.read_line(text)
    expect found.branches.path == [0] + model.solvers.flat_map(solver => solver)
    expect found.branches.all.map(branch => branch.discarded_at) == model.discarded_at
    expect found.warnings() == model.ended.first_items(1).map(first => {
      "found {model.ended.size.with_noun("helper solver")} that ended with no [pop], starting at line {first}"
    })
  }
}
