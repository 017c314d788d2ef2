import ./logs { replay }

// Each quantifier is written as its name and the function in its body, and is used in that order.
fn trace(quantifiers: [Str]) -> Search {
  var text = "[mk-var] #1 0\n"
  for quantifier in quantifiers {
    text.add(match quantifier.cut(' ') {
      (name, some(body)) =>
        "[mk-app] #2 {body} #1\n[mk-quant] #3 {name} 1 #2\n[inst-discovered] MBQI 0 #3\n"
      (theory, none) => "[inst-discovered] theory-solving 0 {theory}#\n"
    })

    text.add("[instance] 0\n[end-of-instance]\n")
  }

  replay(text)
}

fn pairs(earlier: [Str], later: [Str]) -> List<Text> {
  before = trace(earlier)
  after = trace(later)
  Partners.of(before, after).of_before
    .map((rule, partner) => "{before.rule_name(rule)}={after.rule_name(partner)}")
    .sorted()
}

test "a name counts for more than a shape, unless Z3 made it up" {
  expect pairs(["a f", "b g"], ["c f", "b f", "a g"]) == ["a=a", "b=b"]
  expect pairs(["k!1 f", "k!2 g"], ["k!1 g", "k!2 h"]) == ["k!2=k!1"]
}

test "the remaining rules of one shape pair in order of first use, whatever their names" {
  expect pairs(["k!2 f", "same f", "a f", "k!2 f", "k!1 f"], ["b f", "same f", "k!2 f"])
    == ["a=k!2", "k!2=b", "same=same"]
}

test "a function's name is part of a shape, even if it looks made up" {
  expect pairs(["k!1 k!3"], ["k!2 k!3"]) == ["k!1=k!2"]
  expect pairs(["k!1 k!3"], ["k!2 k!4"]) == []
}

test "a rule's shape is that of its first use" {
  expect pairs(["a f", "a g"], ["b g", "c f", "c h"]) == ["a=c"]
}

test "theories pair only by name" {
  expect pairs(["arith", "array"], ["bv", "array", "a f"]) == ["theory:array=theory:array"]
}

test "a rule that's matched but never used has no partner" {
  unused =
    replay("[mk-var] #1 0\n[mk-app] #2 f #1\n[mk-quant] #3 a 1 #2\n[inst-discovered] MBQI 0 #3")
  expect Partners.of(unused, trace(["a f"])).of_after.is_empty()
  expect Partners.of(trace(["a f"]), unused).of_before.is_empty()
}

test "something that's matched without being a quantifier is still its own partner" {
  odd = replay("[mk-app] #1 k!1\n[inst-discovered] MBQI 0 #1\n[instance] 0")
  expect Partners.of(odd, odd).of_after.get(0) == 0
}
