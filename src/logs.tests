// Writes logs for tests. An expression is written as its symbols, so "f g a" is f(g(a)).
import ./search { Search }

// As in Z3, an identifier is free to be reused once the branch that declared it is left.
pub type Log {
  pub readonly text: Text = "",
  declared: List<Text> = [],  // An expression's position is its identifier.
  scopes: List<Size> = [],    // How many had been declared when each branch was opened.
}

pub fn Log.new() -> Log { Log {} }

pub fn Log.line(edit self, line: Str) { @text.add("{line}\n") }

fn Log.declare(edit self, key: Str, tag: Str, fields: Str) -> Text {
  if @declared.find_where(known => known == key) is some(known) { return "#{known}" }

  id = "#{@declared.size}"
  @declared.push(key)
  @line("{tag} {id} {fields}")
  id
}

fn Log.id(edit self, expression: Str) -> Text {
  (symbol, some(rest)) =
    expression.cut(' ') else return @declare(expression, "[mk-app]", expression)
  argument = @id(rest)
  @declare(expression, "[mk-app]", "{symbol} {argument}")
}

fn Log.ids(edit self, expressions: [Str]) -> List<Text> {
  var ids = List<Text>()
  for expression in expressions { ids.push(@id(expression)) }
  ids
}

// The expressions enter the search without being produced by a use.
pub fn Log.given(edit self, expressions: [Str]) {
  for id in @ids(expressions) { @line("[attach-enode] {id} 0") }
}

// The rule's variables are bound to its triggers.
pub fn Log.use(edit self, rule: Str, triggers: [Str], products: [Str]) {
  body = @id("body")
  quantifier = @declare("rule {rule}", "[mk-quant]", "{rule} 1 {body}")
  matched = @ids(triggers).join(" ")
  @line("[new-match] 0x1 {quantifier} {body} {matched} ; {matched}")

  produced = @ids(products)
  @line("[instance] 0x1 ; 1")
  for id in produced { @line("[attach-enode] {id} 1") }
  @line("[end-of-instance]")
}

pub fn Log.guess(edit self, expression: Str) {
  id = @id(expression)
  @line("[push] {@scopes.size}")
  @scopes.push(@declared.size)
  @line("[assign] {id} decision axiom")
}

pub fn Log.retreat(edit self, count: Size) {
  @line("[pop] {count} {@scopes.size}")
  for _ in 0..count {
    @declared.truncate(@scopes.pop() else panic("no branch is open"))
  }
}

pub fn replay(text: Str) -> Search {
  var replayed = Search.new()
  for line in text.lines() { replayed.read_line(line) }
  replayed
}

// The expression f(g(g(…a))), with `depth` g's. Its size is depth + 2.
pub fn nested(symbol: Str, depth: Size) -> Text { "{symbol} {"g ".repeat(depth)}a" }

// One rule that feeds itself. It's used on `nested(symbol, depth)` for each depth from `first` up
// to `end`, and produces the next.
pub fn Log.feed_itself(edit self, rule: Str, symbol: Str, first: Size, end: Size) {
  for depth in first..end {
    @use(rule, [nested(symbol, depth)], [nested(symbol, depth + 1)])
  }
}

// Two rules that feed each other: `wrap` turns f(x) into h(x), and `unwrap` that into f(g(x)).
pub fn Log.loop_for(edit self, rounds: Size) {
  for round in 0..rounds {
    @use("wrap", [nested("f", round)], [nested("h", round)])
    @use("unwrap", [nested("h", round)], [nested("f", round + 1)])
  }
}
