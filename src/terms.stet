// What expressions look like, apart from who made them and when. Each distinct term is stored once,
// so two expressions read the same exactly when they have the same TermId.
import ./names { Name }
import ./sets

pub type TermId = index of Terms.measures

// A term that doubles each round passes any count within a few dozen rounds. So only one of a
// term's arguments is counted in full, and each of the others for at most this number plus its
// depth.
pub const max_counted_size = 1_000_000_000_000_000_000

const max_shown_bytes = 72

data Node { symbol: Int, arguments: List<TermId> }
data Measure { size: Symbols, depth: Size }
type Symbols = i128 where it >= 1

pub type Terms {
  symbols: Set<Name> = Set(),
  nodes: Set<Node> = Set(),  // A node's position is its TermId.
  measures: List<Measure> = [],
}
  claim @nodes.size == @measures.size
  claim every node in @nodes.keys() { 0 <= node.symbol < @symbols.size }

  // A term's size counts its own symbol and all those of its arguments, up to the limit.
  claim every term, node in @nodes.keys() {
    is_measured(node, @measures[..term], @measures[term].size)
  }

spec fn is_measured(node: Node, earlier: [Measure], size: i128) -> Bool {
  if not every argument in node.arguments { Int(argument) < earlier.size } { return false }

  symbols = 1 + node.arguments.sum(argument => earlier[Int(argument)].size)
  if symbols <= max_counted_size { size == symbols } else { size > max_counted_size }
}

pub fn Terms.new() -> Terms { Terms {} }

pub fn Terms.intern(edit self, symbol: [u8], take arguments: List<TermId>) -> TermId {
  claim @symbol(result) == symbol and @nodes.key_at(Int(result)).arguments == old arguments

  // The terms that were already there stay as they were.
  claim (old @symbols).keys().is_prefix_of(@symbols.keys())
  claim (old @nodes).keys().is_prefix_of(@nodes.keys())
  claim (old @measures).is_prefix_of(@measures)

  head = sets.intern(edit @symbols, symbol)
  term = sets.intern(edit @nodes, Node { symbol: head, arguments })
  if term == @measures.size {
    @measures.push(measure(@nodes.key_at(term).arguments.map(argument => @measures[argument])))
  }

  TermId.at(@measures, term)
}

// Returns what each of the other's terms is here. Arguments come before the terms that have them.
pub fn Terms.intern_all(edit self, other: Terms) -> List<TermId> {
  var added = List<TermId>()
  for node in other.nodes {
    arguments = node.arguments.map(argument => added[Int(argument)])
    added.push(@intern(other.symbols.key_at(node.symbol), arguments))
  }

  added
}

fn measure(arguments: [Measure]) -> Measure {
  spec total = 1 + arguments.sum(argument => argument.size)
  claim if total <= max_counted_size {
    result.size == total
  } else {
    result.size > max_counted_size
  }

  var symbols: i128 = 1, most_left_out: i128 = 0, depth = 1
  for at, argument in arguments {
    invariant most_left_out >= 0 and symbols <= 1 + arguments[..at].sum(each => each.size)

    // The count is exact until an argument passes the limit.
    invariant symbols > max_counted_size
      or (most_left_out == 0 and symbols == 1 + arguments[..at].sum(each => each.size))

    counted = min(argument.size, max_counted_size + argument.depth)
    symbols += counted
    most_left_out = max(most_left_out, argument.size - counted)
    depth = max(depth, argument.depth + 1)
  }

  Measure { size: symbols + most_left_out, depth }
}

// How many symbols the term has when it's written out in full.
pub fn Terms.size(self, term: TermId) -> i128 {
  claim is_measured(@nodes.keys()[Int(term)], @measures[..Int(term)], result)

  @measures[term].size
}

// A number that two terms share exactly when they have the same outermost symbol.
pub fn Terms.head(self, term: TermId) -> Int { @nodes.key_at(Int(term)).symbol }

pub fn Terms.symbol(self, term: TermId) -> [u8] { @symbols.key_at(@head(term)) }

pub proof fn heads_tell_symbols_apart(terms: Terms, first: TermId, second: TermId) {
  require Int(first) < terms.nodes.size, Int(second) < terms.nodes.size
  claim (terms.head(first) == terms.head(second)) == (terms.symbol(first) == terms.symbol(second))
}

// Writes the term as SMT-LIB does, and cuts it short if it wouldn't fit on a line.
pub fn Terms.show(self, term: TermId) -> Text {
  var text = ""
  @write(term, edit text)
  if text.size <= max_shown_bytes { text } else { "{text.first_bytes(max_shown_bytes)}…" }
}

// Each level adds a parenthesis, so the limit on the text also limits the recursion.
fn Terms.write(self, term: TermId, edit text: Text) {
  arguments = @nodes.key_at(Int(term)).arguments
  symbol = names.shown(@symbol(term))
  if arguments.is_empty() { return text.add(symbol) }

  text.add("({symbol}")
  for argument in arguments {
    if text.size > max_shown_bytes { return }
    text.add(" ")
    @write(argument, edit text)
  }

  text.add(")")
}
