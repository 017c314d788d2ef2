// Reads one line of a Z3 trace. Identifiers, such as #12 or datatype#3, stay as they were written.
import ./names { Name }

pub type Record =
  | expression(id: [u8], kind: Kind, symbol: Name, arguments: List<[u8]>)
  | meaning(id: [u8], value: [u8])  // The expression is a literal value, such as a number.
  | matched(Match)
  | begin_use(fingerprint: [u8], fact: [u8]?)  // The fact is what the use adds, or a proof of that.
  | produced(id: [u8])
  | end_use
  | open_branch(level: Size)
  | guess(id: [u8], is_negated: Bool)
  | conflict(ids: List<[u8]>)
  | retreat(count: Size, level: Size)
  | mention(ids: List<[u8]>)  // The search has no use for it, but it names these expressions.
  | irrelevant
  | unknown

pub type Kind = application | variable | quantifier

// A rule that's ready to be used. A later line names its fingerprint if it is.
pub data Match { fingerprint: [u8], source: Source, bindings: List<[u8]>, triggers: List<[u8]> }

pub type Source = quantifier(id: [u8], pattern: [u8]?) | theory(name: [u8], axiom: Size?)

pub data Malformed { tag: Text }

// A line is its tag, a space, and its fields.
pub spec fn tag_of(line: [u8]) -> [u8] { line.trim().cut(' ').0 }

pub spec fn fields_of(line: [u8]) -> [[u8]] { (line.trim().cut(' ').1 else "").word_list() }

pub spec fn is_declaration(line: [u8]) -> Bool {
  tag = tag_of(line)
  tag == "[mk-app]"
    or tag == "[mk-proof]"
    or tag == "[mk-quant]"
    or tag == "[mk-lambda]"
    or tag == "[mk-var]"
}

pub fn parse(line: [u8]) -> Record {
  claim if succeeds {
    (result is :expression(_, _, _, _)) == is_declaration(line)
      and (result is :begin_use(_, _)) == (tag_of(line) == "[instance]")
      and (result is :end_use) == (tag_of(line) == "[end-of-instance]")
      and (result is :open_branch(_)) == (tag_of(line) == "[push]")
      and (result is :retreat(_, _)) == (tag_of(line) == "[pop]")
  }

  claim if succeeds and result is :expression(id, _, _, _) { fields_of(line).get(0) == id }
  claim if succeeds and result is :retreat(count, _) {
    fields_of(line).get(0) is some(word) and parsed_int(word) == count
  }

  (tag, rest) = line.trim().cut(' ')
  record = parse_fields(tag, rest else "") else fail Malformed { tag: names.shown(tag) }
  if record is :unknown and tag.is_empty() { :irrelevant } else { record }
}

// Whether a known tag stands anywhere but at the start. A quoted name could have one by chance.
pub fn has_second_tag(line: [u8]) -> Bool {
  if not line[min(1, line.size)..].has('[') { return false }  // Nearly every line ends here.

  (_, some(rest)) = line.cut(']') else return false
  rest.split('[').any(part => {
    (name, some(_)) = part.cut(']') else return false
    parse_fields(concat(["[", name, "]"]), "") is not some(:unknown)
  })
}

// Whether a word after the name's first begins with #, as a damaged argument would.
pub fn is_broken_name(name: [u8]) -> Bool {
  name.has('#') and name.words().list()[1..].any(word => word.starts_with("#"))
}

fn parse_fields(tag: [u8], fields: [u8]) -> Record? {
  match tag {
    "[mk-app]" | "[mk-proof]" => parse_expression(fields, :application)
    "[mk-quant]" | "[mk-lambda]" => parse_expression(fields, :quantifier)
    "[mk-var]" => {
      [id, index] = fields.words().list() else return none
      :expression(try as_id(id), :variable, "?{try as_count(index)}".into_bytes(), [])
    }
    "[attach-meaning]" => {
      (id, rest) = fields.cut(' ')
      (_theory, value) = (try rest).cut(' ')
      :meaning(try as_id(id), try value)
    }
    "[new-match]" => parse_pattern_match(fields)
    "[inst-discovered]" => parse_discovery(fields)
    "[instance]" => parse_instance(fields)
    "[attach-enode]" => {
      (id, generation) = cut_word(fields)
      _ = try as_count(try generation)
      :produced(try as_id(id))
    }
    "[end-of-instance]" => if fields.is_empty() { :end_use } else { none }
    "[push]" => :open_branch(try as_count(fields))
    "[pop]" => {
      [count, level] = fields.words().list() else return none
      :retreat(try as_count(count), try as_count(level))
    }
    "[assign]" => parse_assignment(fields)
    "[conflict]" => :conflict(try mentioned_ids(fields))
    "[eq-expl]" | "[decide-and-or]" | "[resolve-lit]" | "[resolve-process]" => {
      :mention(try mentioned_ids(fields))
    }
    // The names that follow can look like identifiers.
    "[attach-var-names]" => :mention([try as_id(fields.cut(' ').0)])
    "[tool-version]" | "[begin-check]" | "[query-done]" | "[eof]" => :irrelevant
    else => :unknown
  }
}

fn as_id(word: [u8]) -> [u8]? {
  (_namespace, digits) = word.cut('#')
  _ = try (try digits).to_u64()
  word
}

fn as_ids(words: [[u8]]) -> List<[u8]>? {
  ids = words.filter_map(word => as_id(word))
  if ids.size == words.size { ids } else { none }
}

// The first word and the rest. The commonest lines use this, since a list of words is slower.
fn cut_word(text: [u8]) -> ([u8], [u8]?) {
  (word, rest) = text.trim().cut(' ')
  (word, rest?.trim_start())
}

fn without_parentheses(word: [u8]) -> [u8] {
  rest = word.strip_prefix("(") else word
  rest.strip_suffix(")") else rest
}

// Picks the identifiers out of text such as `(not #7) #8` or `#7 lit #9 ; #8`.
fn mentioned_ids(text: [u8]) -> List<[u8]>? {
  as_ids(text.words().filter(word => word.has('#')).map(without_parentheses))
}

fn as_count(word: [u8]) -> Size? { Size.of(try word.to_int()) }

// Reads `ID NAME ARGUMENT...`, where a quantifier has its number of variables after its name. A
// name can contain spaces, and can look like an identifier, as Dafny's x#0 does.
fn parse_expression(fields: [u8], kind: Kind) -> Record? {
  words = fields.words().list()
  if words.size < 2 { return none }

  var first_argument = words.size
  while first_argument > 2 and as_id(words[first_argument - 1]) is not none { first_argument -= 1 }

  has_variable_count = kind is :quantifier
  name_end = if has_variable_count { first_argument - 1 } else { first_argument }
  if has_variable_count and (name_end < 2 or as_count(words[name_end]) is none) { return none }

  // The name is what's left without the other words, so it keeps its own spaces.
  var name = fields.trim()[words[0].size..].trim_start()
  for word in reverse words[name_end..] { name = name[..name.size - word.size].trim_end() }

  :expression(try as_id(words[0]), kind, name, copy words[first_argument..])
}

// Reads `FINGERPRINT QUANTIFIER PATTERN BINDING... ; TRIGGER...`.
fn parse_pattern_match(fields: [u8]) -> Record? {
  (head, tail) = fields.cut(';')
  words = head.words().list()
  [fingerprint, quantifier, pattern, ..] = words else return none
  :matched(Match {
    fingerprint,
    source: :quantifier(try as_id(quantifier), try as_id(pattern)),
    bindings: try as_ids(words[3..]),
    triggers: try parse_triggers(try tail),
  })
}

// Reads `METHOD FINGERPRINT SOURCE BINDING... ; TRIGGER...`, for a rule that no pattern matched. If
// it names no triggers, its bindings are what it was applied to.
fn parse_discovery(fields: [u8]) -> Record? {
  (head, tail) = fields.cut(';')
  words = head.words().list()
  [method, fingerprint, name, ..] = words else return none
  source: Source = match method {
    "theory-solving" => {
      (theory, some(axiom)) = name.cut('#') else return none
      :theory(theory, if axiom.is_empty() { none } else { try as_count(axiom) })
    }
    "MBQI" => :quantifier(try as_id(name), none)
    else => return none
  }

  bindings = try as_ids(words[3..])
  triggers = if tail is some(listed) { try parse_triggers(listed) } else { bindings }
  :matched(Match { fingerprint, source, bindings, triggers })
}

// A pair such as `(#4 #9)` is two expressions that the match needed to be equal. Both are triggers.
fn parse_triggers(text: [u8]) -> List<[u8]>? { as_ids(text.words().map(without_parentheses)) }

// Reads `FINGERPRINT FACT ; GENERATION`, where the fact and the generation can each be left out.
fn parse_instance(fields: [u8]) -> Record? {
  (head, tail) = fields.cut(';')
  if tail is some(generation) { _ = try as_count(generation.trim()) }

  match cut_word(head) {
    ("", _) => none
    (fingerprint, none) => :begin_use(fingerprint, none)
    (fingerprint, some(fact)) => if fact.has(' ') {
      none
    } else {
      :begin_use(fingerprint, try as_id(fact))
    }
  }
}

// Reads `LITERAL REASON`. Only a decision is a guess, and the rest follow from what's known. Their
// reasons can quote whole formulas, whose names can look like identifiers.
fn parse_assignment(fields: [u8]) -> Record? {
  negated = fields.strip_prefix("(not ")
  (atom, reason) = if negated is some(rest) { rest.cut(')') } else { fields.cut(' ') }
  kind = try (try reason).words().first()
  if kind != "decision" { return :mention(try mentioned_ids(atom)) }

  :guess(try as_id(atom), negated is not none)
}
