// Reads one line of a Z3 trace. Identifiers, such as #12 or datatype#3, stay as they were written.

pub type Record =
  | expression(id: Str, symbol: Text, arguments: List<Str>)
  | meaning(id: Str, value: Str)  // The expression is a literal value, such as a number.
  | matched(Match)
  | begin_use(fingerprint: Str)
  | produced(id: Str)
  | end_use
  | open_branch(level: Size)
  | guess(id: Str, is_negated: Bool)
  | conflict
  | retreat(count: Size, level: Size)
  | irrelevant
  | unknown

// A rule that's ready to be used. A later line names its fingerprint if it is.
pub data Match { fingerprint: Str, source: Source, bindings: List<Str>, triggers: List<Str> }

pub type Source = quantifier(id: Str) | theory(name: Str)

pub data Malformed { tag: Text }

pub fn parse(line: Str) -> Record {
  if line.is_blank() { return :irrelevant }

  (tag, rest) = line.trim().cut(' ')
  parse_fields(tag, rest else "") else fail Malformed { tag }
}

fn parse_fields(tag: Str, fields: Str) -> Record? {
  match tag {
    "[mk-app]" | "[mk-proof]" => parse_expression(fields, has_variable_count: false)
    "[mk-quant]" | "[mk-lambda]" => parse_expression(fields, has_variable_count: true)
    "[mk-var]" => {
      [id, index] = fields.words().list() else return none
      :expression(try as_id(id), "?{try as_count(index)}", [])
    }
    "[attach-meaning]" => {
      (id, rest) = fields.cut(' ')
      (_theory, value) = (try rest).cut(' ')
      :meaning(try as_id(id), try value)
    }
    "[new-match]" => parse_pattern_match(fields)
    "[inst-discovered]" => parse_discovery(fields)
    "[instance]" => :begin_use(try fields.words().first())
    "[attach-enode]" => :produced(try as_id(try fields.words().first()))
    "[end-of-instance]" => :end_use
    "[push]" => :open_branch(try as_count(fields))
    "[pop]" => {
      [count, level] = fields.words().list() else return none
      :retreat(try as_count(count), try as_count(level))
    }
    "[assign]" => parse_assignment(fields)
    "[conflict]" => :conflict
    "[tool-version]" | "[attach-var-names]" | "[eq-expl]" | "[decide-and-or]" | "[resolve-lit]"
      | "[resolve-process]" | "[begin-check]" | "[query-done]" | "[eof]" => :irrelevant
    else => :unknown
  }
}

fn as_id(word: Str) -> Str? {
  (_namespace, digits) = word.cut('#')
  _ = try (try digits).to_u64()
  word
}

fn as_ids(words: [Str]) -> List<Str>? {
  ids = words.filter_map(word => as_id(word))
  if ids.size == words.size { ids } else { none }
}

fn as_count(word: Str) -> Size? { Size.of(try word.to_int()) }

// Reads `ID NAME ARGUMENT...`, where a quantifier has its number of variables after its name. A
// name can contain spaces, and can look like an identifier, as Dafny's x#0 does.
fn parse_expression(fields: Str, has_variable_count: Bool) -> Record? {
  words = fields.words().list()
  if words.size < 2 { return none }

  var first_argument = words.size
  while first_argument > 2 and as_id(words[first_argument - 1]) is not none { first_argument -= 1 }

  name_end = if has_variable_count { first_argument - 1 } else { first_argument }
  if has_variable_count and (name_end < 2 or as_count(words[name_end]) is none) { return none }

  :expression(try as_id(words[0]), words[1..name_end].join(" "), copy words[first_argument..])
}

// Reads `FINGERPRINT QUANTIFIER PATTERN BINDING... ; TRIGGER...`.
fn parse_pattern_match(fields: Str) -> Record? {
  (head, tail) = fields.cut(';')
  words = head.words().list()
  [fingerprint, quantifier, _pattern, ..] = words else return none
  :matched(Match {
    fingerprint,
    source: :quantifier(try as_id(quantifier)),
    bindings: try as_ids(words[3..]),
    triggers: try parse_triggers(try tail),
  })
}

// Reads `METHOD FINGERPRINT SOURCE BINDING... ; TRIGGER...`, for a rule that no pattern matched. If
// it names no triggers, its bindings are what it was applied to.
fn parse_discovery(fields: Str) -> Record? {
  (head, tail) = fields.cut(';')
  words = head.words().list()
  [method, fingerprint, name, ..] = words else return none
  source: Source = match method {
    "theory-solving" => :theory(name.cut('#').0)
    "MBQI" => :quantifier(try as_id(name))
    else => return none
  }

  bindings = try as_ids(words[3..])
  triggers = if tail is some(listed) { try parse_triggers(listed) } else { bindings }
  :matched(Match { fingerprint, source, bindings, triggers })
}

// A pair such as `(#4 #9)` is two expressions that the match needed to be equal. Both are triggers.
fn parse_triggers(text: Str) -> List<Str>? {
  as_ids(text.words().map(word => word.trim_prefix("(").trim_suffix(")")))
}

// Reads `LITERAL REASON`. Only a decision is a guess, and the rest follow from what's known.
fn parse_assignment(fields: Str) -> Record? {
  (literal, some(_)) = fields.cut_text(" decision") else return :irrelevant
  negated = literal.strip_prefix("(not ") else return :guess(try as_id(literal), false)
  :guess(try as_id(try negated.strip_suffix(")")), true)
}
