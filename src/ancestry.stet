// Follows a use back through the uses that fed it.
import ./expressions { UseId }
import ./search { RuleId, Search, Trigger, Use }
import ./terms { TermId }

// A use, seen through one of its triggers.
pub data Link { use: UseId, rule: RuleId, producer: UseId?, term: TermId, head: Int, size: Int }

// The link says of its use just what the search does.
pub spec fn is_true_to(link: Link, search: Search) -> Bool {
  link.use < search.uses.size
    and link.rule == search.uses[link.use].rule
    and (any trigger in search.uses[link.use].triggers {
      trigger.term == link.term and trigger.producer == link.producer
    })
    and link.head == search.terms.head(link.term)
    and link.size == search.terms.size(link.term)
}

pub spec fn are_true_to(lineage_links: [Link?], search: Search) -> Bool {
  lineage_links.size == search.uses.size and every use, each in lineage_links {
    if each is some(link) { link.use == use and is_true_to(link, search) }
  }
}

// A use with several triggers has too many lines of ancestors to try them all. Each of these picks
// one trigger to follow, and prefers any that a rule produced to those that were given.
pub type Lineage =
  | longest   // The one with the most uses behind it.
  | own_rule  // One that the same rule produced, however much else happened in between.
  | largest   // The one with the most symbols.

// For each use, how many uses are in the longest chain that ends with it.
fn generations(search: Search) -> List<Int> {
  var found = List<Int>()
  for use in search.uses {
    found.push(1 + (use.triggers.map(trigger => generation(trigger, found)).max() else 0))
  }

  found
}

fn generation(trigger: Trigger, known: [Int]) -> Int {
  if trigger.producer is some(producer) { known[producer] } else { 0 }
}

fn followed_trigger(search: Search, use: Use, lineage: Lineage, known: [Int]) -> Trigger? {
  use.triggers.max_by(trigger => {
    behind = generation(trigger, known)
    size = search.terms.size(trigger.term)
    is_own = trigger.producer is some(producer) and search.uses[producer].rule == use.rule
    match lineage {
      :longest => (true, behind, size)
      :own_rule => (is_own, behind, size)
      :largest => (behind > 0, size, behind)
    }
  })
}

// Each use's link in this lineage, or none for a use that has no triggers.
pub fn links(search: Search, lineage: Lineage) -> List<Link?> {
  claim are_true_to(result, search)
  claim every id, use in search.uses { (result[id] is none) == use.triggers.is_empty() }

  known = generations(search)
  List.filled_by(search.uses.size, id => {
    use = search.uses[id]
    followed_trigger(search, use, lineage, known).map(trigger => Link {
      use: id,
      rule: use.rule,
      producer: trigger.producer,
      term: trigger.term,
      head: search.terms.head(trigger.term),
      size: search.terms.size(trigger.term),
    })
  })
}

// The chain of at most `length` uses that ends with `last`, oldest first.
pub fn chain(lineage_links: [Link?], last: UseId, length: Int) -> List<UseId> {
  var uses: List<UseId> = [last]
  while uses.size < length {
    uses.push(lineage_links[uses[uses.size - 1]]?.producer else break)
  }

  uses.reverse()
  uses
}
