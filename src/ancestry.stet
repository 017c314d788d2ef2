// Follows a use back through the uses that fed it.
import ./expressions { UseId }
import ./links { Link }
import ./search { Search, Trigger, Use }
import ./terms { TermId }

pub spec fn are_true_to(lineage_links: [Link?], search: Search) -> Bool {
  lineage_links.size == search.uses.size and every use, each in lineage_links {
    if each is some(link) { link.use == use and link.is_true_to(search) }
  }
}

// Each of these picks one of a use's triggers to follow. The first three prefer any that a rule
// produced to those that were given.
pub type Lineage =
  | longest   // The one with the most uses behind it.
  | own_rule  // One that the same rule produced, however much else happened in between.
  | largest   // The one with the most symbols.
  | growing   // One that grows between this round and the last, or the next.

// How many of a use's latest ancestors are searched for its last round.
const max_lookback = 64

// For each use, how many uses are in the longest chain that ends with it.
pub fn generations(search: Search) -> List<Int> {
  var found = List<Int>()
  for use in search.uses {
    found.push(1 + (use.triggers.map(trigger => generation(trigger, found)).max() else 0))
  }

  found
}

fn generation(trigger: Trigger, known: [Int]) -> Int {
  if trigger.producer is some(producer) { known[producer] } else { 0 }
}

// The ancestors among which a use's last round is looked for, latest first.
pub type Ancestors { uses: [Use], waiting: Heap<UseId> = Heap(), left: Size = max_lookback }

pub fn Ancestors.of(search: Search, use: Use) -> Ancestors {
  var ancestors = Ancestors { uses: search.uses }
  add_producers(edit ancestors.waiting, use)
  ancestors
}

pub Ancestors is Iterator {
  fn next(edit self) -> UseId? {
    @left = try Size.of(@left - 1)
    latest = try @waiting.pop((a, b) => a > b)
    while @waiting.peek() == latest { @waiting.pop((a, b) => a > b) }
    add_producers(edit @waiting, @uses[latest])
    latest
  }
}

fn add_producers(edit waiting: Heap<UseId>, use: Use) {
  for trigger in use.triggers {
    if trigger.producer is some(producer) { waiting.push(producer, (a, b) => a > b) }
  }
}

// The latest ancestor that applied the same rule to the same function symbols, in the same order.
fn last_round(search: Search, use: Use) -> UseId? {
  Ancestors.of(search, use)
    .first_where(earlier => have_same_rule_and_symbols(search, search.uses[earlier], use))
}

fn have_same_rule_and_symbols(search: Search, first: Use, second: Use) -> Bool {
  first.rule == second.rule
    and first.triggers.map(trigger => search.terms.head(trigger.term))
      == second.triggers.map(trigger => search.terms.head(trigger.term))
}

// The triggers, each as its use and its term, that grow from one round to the next. A use with one
// trigger leaves no choice, so it's skipped.
fn growing_triggers(search: Search) -> Set<(UseId, TermId)> {
  var found = Set<(UseId, TermId)>()
  for id, use in search.uses {
    if use.triggers.size < 2 { continue }
    earlier = last_round(search, use) else continue
    for at, now in use.triggers {
      before = search.uses[earlier].triggers[at]
      if search.terms.size(now.term) > search.terms.size(before.term) {
        found.add((earlier, before.term))
        found.add((id, now.term))
      }
    }
  }

  found
}

fn followed_trigger(
  search: Search,
  id: UseId,
  lineage: Lineage,
  known: [Int],
  growing: Set<(UseId, TermId)>,
) -> Trigger? {
  use = search.uses[id]
  use.triggers.max_by(trigger => {
    behind = generation(trigger, known)
    size = search.terms.size(trigger.term)
    is_own = trigger.producer is some(producer) and search.uses[producer].rule == use.rule
    match lineage {
      :longest => (true, behind, size)
      :own_rule => (is_own, behind, size)
      :largest => (behind > 0, size, behind)
      :growing => (growing.has((id, trigger.term)), behind, size)
    }
  })
}

// Each use's link in this lineage, or none for a use that has no triggers.
pub fn Lineage.links(self, search: Search) -> List<Link?> {
  claim are_true_to(result, search)
  claim every id, use in search.uses { (result[id] is none) == use.triggers.is_empty() }

  known = generations(search)
  growing = if self is :growing { growing_triggers(search) } else { Set<(UseId, TermId)>() }
  List.filled_by(search.uses.size, id => {
    followed_trigger(search, id, self, known, growing).map(trigger => Link.of(search, id, trigger))
  })
}

// The chain of at most `length` uses that ends with `last`, oldest first.
pub fn chain(lineage_links: [Link?], last: UseId, length: Int) -> List<UseId> {
  var uses: List<UseId> = [last]
  while uses.size < length {
    uses.push(lineage_links[uses[uses.size - 1]]?.producer else break)
  }

  uses.reverse()
  uses
}
