// Compares the rules and their names with a plain reading of NOTES.md, which works on text.
import random
import ./logs { replay }

const made_up_names: List<Text> = ["k!1", "k!02"]
const other_names: List<Text> = ["k!", "k!1a", "k!+1", "ak!1", "step"]

// Something that's been declared. Its shape is written out, with □ for a blank.
data Part { id: Text, shape: Text }

data Model {
  rng: random.Rng,
  lines: List<Text> = [],
  declared: List<(Text, Text, Int)> = [],  // Each quantifier's name, shape and line.
  used: List<(Text, Text)> = [],           // Each use's name, and its shape if that counts.
}

fn Model.declare(edit self, tag: Str, fields: Str, parts: [Part], take shape: Text) -> Part {
  id = "#{@lines.size}"
  @lines.push("{tag} {id} {fields}{parts.map(part => " {part.id}").join("")}")
  Part { id, shape }
}

fn written(parts: [Part]) -> Text { parts.map(part => part.shape).join(" ") }

fn shape_of(symbol: Str, parts: [Part]) -> Text {
  if written(parts).contains("?") { "({symbol} {written(parts)})" } else { "□" }
}

fn Model.parts(edit self, depth: Int) -> List<Part> {
  var parts = List<Part>()
  for _ in 0..1 + @rng.below(4) / 3 { parts.push(@part(depth)) }
  parts
}

// A constant can look like a variable, and a function can have a quantifier's name.
fn Model.part(edit self, depth: Int) -> Part {
  match @rng.below(if depth > 0 { 9 } else { 5 }) {
    0..=2 => {
      index = @rng.below(3) / 2
      @declare("[mk-var]", "{index}", [], "?{index}")
    }
    3 | 4 => {
      name = ["a", "?0", "k!1"][@rng.below(3)]
      @declare("[mk-app]", name, [], "□")
    }
    5..=7 => {
      symbol = ["f", "f", "k!02"][@rng.below(3)]
      parts = @parts(depth - 1)
      @declare("[mk-app]", symbol, parts, shape_of(symbol, parts))
    }
    else => @quantifier("k!1", depth - 1)
  }
}

fn Model.quantifier(edit self, name: Str, depth: Int) -> Part {
  parts = @parts(depth)
  variables = 1 + @rng.below(2)
  @declared.push((name, written(parts), @lines.size + 1))
  @declare("[mk-quant]", "{name} {variables}", parts, shape_of(name, parts))
}

// Each quantifier is used, only matched, or neither. Its identifier is reused before it's used.
fn random_model(seed: u32) -> Model {
  var model = Model { rng: random.new(seed) }
  for _ in 0..1 + model.rng.below(40) {
    names = if model.rng.below(3) > 0 { made_up_names } else { other_names }
    name = names[model.rng.below(names.size)]
    id = model.quantifier(name, 2).id
    if model.rng.below(4) == 0 { continue }

    model.lines.push("[new-match] 0x1 {id} {id} ; {id}")
    model.lines.push("[mk-app] {id} reused")
    if model.rng.below(4) == 0 { continue }

    model.lines.extend(["[instance] 0x1", "[end-of-instance]"])
    shape = model.declared[model.declared.size - 1].1
    model.used.push((name, if made_up_names.has(name) { shape } else { "" }))
  }

  model
}

fn Model.shown(self, name: Str, shape: Str) -> Text {
  if @used.all(other => other.0 != name or other.1 == shape) { return name }

  first = @declared.first_where(each => each.0 == name and each.1 == shape) else panic("it's used")
  "{name}@{first.2}"
}

test "two uses have one rule, and one name, exactly when they should" (seed: u32) {
  model = random_model(seed)
  found = replay(model.lines.join("\n"))
  expect found.uses.map(use => "{found.rule_name(use.rule)}")
    == model.used.map(((name, shape)) => model.shown(name, shape))

  for id, use in found.uses {
    for other in 0..id {
      expect (use.rule == found.uses[other].rule) == (model.used[id] == model.used[other])
    }
  }
}

test "the random quantifiers have made-up names that are shared or not, and used again or not" {
  var kinds = Set<(Bool, Bool)>()
  for seed in 0..50 {
    model = random_model(u32(seed))
    for use in model.used.filter(use => made_up_names.has(use.0)) {
      kinds.add((model.shown(use.0, use.1).has('@'), model.used.count(each => each == use) > 1))
    }
  }

  expect kinds.size == 4
}
