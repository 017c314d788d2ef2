import ./logs { Log, replay }

fn Search.producers(self) -> List<List<UseId?>> {
  @uses.map(use => use.triggers.map(trigger => trigger.producer))
}

test "a use is fed by the uses that produced its triggers" {
  var log = Log.new()
  log.use("A", ["f a"], ["g a"])
  log.guess("p")
  log.use("B", ["f a"], ["h a"])
  log.use("A", ["g a", "h a", "f a"], [])

  found = replay(log.text)
  expect found.producers() == [[none], [none], [0, 1, none]]
  expect found.uses.map(use => use.rule) == [0, 1, 0] and found.rule_name(1) == "B"
  expect found.branches.charges == [0, 1, 1]
}

test "an identifier that's reused after a retreat is a new expression" (reads_the_same: Bool) {
  var log = Log.new()
  log.use("A", ["a"], [])
  log.guess("p")
  log.use("A", ["a"], ["g a"])
  log.retreat(1)
  log.use("A", [if reads_the_same { "g a" } else { "h a" }], [])

  found = replay(log.text)
  expect log.text.count("[mk-app] #4 ") == 2
  expect found.producers()[2] == [none]
  expect found.is_discarded(1) and not found.is_discarded(2)
}

const start = """
  [mk-app] #1 a
  [mk-app] #2 f #1
  [mk-quant] #3 A 1 #2
  [new-match] 0x1 #3 #2 #1 ; #2

  """

test "a match keeps its expressions when their identifiers are reused" {
  found = replay(start + "[mk-app] #1 b\n[mk-app] #2 g #1\n[instance] 0x1")
  expect found.terms.show(found.uses[0].triggers[0].term) == "(f a)"
}

test "a use is charged to the branch that it's made in, and not the one that matched it" {
  found = replay(start + "[push] 0\n[instance] 0x1\n[pop] 1 1\n[instance] 0x1")
  expect found.branches.charges == [1, 0]
}

test "a theory's step inside a use only gets its own products if a use feeds it" {
  (trigger, producer) = each(("#1", 0), ("#6", 1))
  found = replay(
    start + """
      [mk-app] #4 Int
      [attach-meaning] #4 arith 7
      [mk-app] #5 g #4
      [mk-app] #6 h #1
      [instance] 0x1
      [attach-enode] #6 1
      [inst-discovered] theory-solving 0 arith# ; {trigger}
      [instance] 0 #4
      [attach-enode] #4 0
      [end-of-instance]
      [attach-enode] #5 1
      [end-of-instance]
      [attach-enode] #2 0
      [new-match] 0x2 #3 #2 #4 ; #5 (#4 #2)
      [instance] 0x2
      """
  )

  expect found.producers()[2] == [0, producer, none]
  expect found.rule_name(found.uses[1].rule) == "theory:arith"
  expect found.terms.show(found.uses[2].triggers[0].term) == "(g 7)"
}

test "a use that's never ended produces nothing in another branch" {
  found = replay(start + "[instance] 0x1\n[push] 0\n[attach-enode] #2 0\n[instance] 0x1")
  expect found.producers() == [[none], [none]]
}

test "a use can be ended once, even after a helper solver has interrupted it" {
  interrupted = start + "[instance] 0x1\n[push] 0\n[pop] 1 1\n"
  expect replay(interrupted).unended.map(open => open.id) == [0]
  expect replay(interrupted + "[end-of-instance]").unended == []
  expect replay(interrupted + "[end-of-instance]\n[end-of-instance]") fails Damage {
    line: 9,
    problem: :nothing_to_end,
  }
}

test "a use goes on producing once a helper solver has returned to its branch" {
  found = replay(
    start + """
      [instance] 0x1
      [push] 0
      [pop] 1 1
      [attach-enode] #2 1
      [end-of-instance]
      [new-match] 0x2 #3 #2 #1 ; #2
      [instance] 0x2
      """
  )

  expect found.producers() == [[none], [0]]
}

test "a helper solver's scopes nest inside the branch that called it" {
  found = replay("[push] 0\n[push] 1\n[push] 0\n[pop] 1 1\n[push] 2\n[pop] 3 3")
  expect found.branches.all.map(branch => branch.parent) == [none, 0, 1, 2, 2]
  expect found.branches.path == [0]
}

expect replay("[mk-app] #1 f #2") fails Damage { line: 1, problem: :undeclared("#2") }
expect replay("\n[instance] 0x1") fails Damage { line: 2, problem: :unmatched("0x1") }
expect replay("[push] 3") fails Damage { line: 1, problem: :wrong_level(3, 0) }
expect replay("[push] 0\n[pop] 1 2") fails Damage { line: 2, problem: :wrong_level(2, 1) }
expect replay("[push] 0\n[pop] 2 1") fails Damage { line: 2, problem: :too_far(2, 1) }
expect replay("[pop] x") fails Damage { line: 1, problem: :malformed("[pop]") }

test "an undeclared identifier is refused wherever it stands" {
  line = each(
    "[mk-app] #4 g #1 #99",
    "[mk-proof] #4 asserted #99",
    "[mk-quant] #4 B 1 #99 #2",
    "[mk-lambda] #4 B 1 #99",
    "[attach-meaning] #99 arith 7",
    "[attach-var-names] #99 (x ; Int)",
    "[attach-enode] #99 0",
    "[new-match] 0x2 #99 #2 #1 ; #2",
    "[new-match] 0x2 #3 #99 #1 ; #2",
    "[new-match] 0x2 #3 #2 #99 ; #2",
    "[new-match] 0x2 #3 #2 #1 ; #99",
    "[new-match] 0x2 #3 #2 #1 ; #2 (#1 #99)",
    "[inst-discovered] MBQI 0 #99 #1",
    "[inst-discovered] MBQI 0 #3 #99",
    "[inst-discovered] theory-solving 0 arith# #99 ; #1",
    "[inst-discovered] theory-solving 0 arith# ; #99",
    "[instance] 0x1 #99 ; 1",
    "[assign] #99 decision axiom",
    "[assign] (not #99) bin 3",
    "[conflict] #99",
    "[conflict] #1 (not #99)",
    "[eq-expl] #1 cg (#1 #99) ; #2",
    "[decide-and-or] #1 #99",
    "[resolve-lit] 0 (not #99)",
    "[resolve-process] #99",
  )
  expect replay(start + line) fails Damage { line: 5, problem: :undeclared("#99") }
  expect replay(start + line.replace("#99", "#1")) succeeds
}

test "a line that only makes sense if another was lost gets a warning" {
  (lines, warning) = each(
    ("[assign] #1 decision axiom", "1 guess with no [push], starting at line 6"),
    (
      "[push] 0\n" + "[assign] #1 decision axiom\n".repeat(3),
      "2 guesses with no [push], starting at line 8",
    ),
    (
      "[push] 0\n[conflict] #1\n[push] 0",
      "1 branch opened after a conflict with no [pop], starting at line 8",
    ),
    ("[new-match] 0x1 #3 #2 #1 ; #1", "1 trigger with no [attach-enode], starting at line 6"),
    ("[assign] #1 bin 3[push] 0", "1 line with more than one tag, starting at line 6"),
  )
  healthy = start.replace("[mk-quant]", "[attach-enode] #2 0\n[mk-quant]")
  expect replay(healthy).warnings() == []
  expect replay(healthy + lines).warnings() == ["found {warning}"]
}

test "a theory's product stays in the search, though a use that attached it again is discarded" {
  found = replay(
    start.replace("[new-match]", "[attach-enode] #2 0\n[new-match]") + """
      [inst-discovered] theory-solving 0 arith#
      [instance] 0
      [attach-enode] #1 0
      [end-of-instance]
      [push] 0
      [instance] 0x1
      [attach-enode] #1 1
      [end-of-instance]
      [pop] 1 1
      [new-match] 0x2 #3 #2 #1 ; #1
      """
  )

  expect found.warnings() == []
}

test "a quantifier's match can be used again once its use is discarded" {
  healthy = start.replace("[mk-quant]", "[attach-enode] #2 0\n[mk-quant]")
  use = "[instance] 0x1\n[end-of-instance]\n"
  expect replay(healthy + "[push] 0\n{use}[pop] 1 1\n{use}").warnings() == []
}

test "a name can begin with #, as those of Dafny's constructors do" {
  expect replay("[mk-app] #1 #_module.List.Nil\n[mk-app] #2 x#0 #1").warnings() == []
}

fn repeats(text: Str) -> List<Bool> { replay(text).uses.map(use => use.is_repeat()) }

test "work is repeated if it reads the same as discarded work, whatever its identifiers" {
  var log = Log.new()
  log.guess("p")
  log.use("A", ["f a"], [])
  log.retreat(1)
  log.use("A", ["f b"], [])  // This has the identifiers that the first use had.
  log.use("B", ["f a"], [])
  log.use("A", ["f a"], [])
  log.use("A", ["f a"], [])
  expect repeats(log.text) == [false, false, false, true, false]
}

test "another formula with the same name, or a theory's step on another term, is new work" {
  expect repeats(
    start + """
      [push] 0
      [instance] 0x1
      [inst-discovered] theory-solving 0 arith# ; #1
      [instance] 0
      [pop] 1 1
      [mk-quant] #3 A 1 #1
      [new-match] 0x1 #3 #2 #1 ; #2
      [instance] 0x1
      [inst-discovered] theory-solving 0 arith# ; #2
      [instance] 0
      [inst-discovered] theory-solving 0 arith# ; #1
      [instance] 0
      """
  ) == [false, false, false, false, true]
}

test "a theory's step is only repeated if the log shows that it's the same step" {
  step = "[inst-discovered] theory-solving 0 arith#\n[instance] 0"
  expect repeats(start + "[push] 0\n{step} #1\n[pop] 1 1\n{step} #2\n{step} #1")
    == [false, false, true]
  expect repeats(start + "[push] 0\n{step}\n[pop] 1 1\n{step}") == [false, false]
}

test "a theory's step with another axiom, or other bindings, is new work" {
  (first, second) = each(("array#1 #1", "array#2 #1"), ("arith# #1 ; #2", "arith# ; #1 #2"))
  step = "[inst-discovered] theory-solving 0"
  expect repeats(
    start + "[push] 0\n{step} {first}\n[instance] 0\n[pop] 1 1\n{step} {second}\n[instance] 0"
  ) == [false, false]
}

data TheoryStep { theory: Bool, axiom: Bool?, bindings: Ids, triggers: Ids, fact: Bool? }
type Ids = List<Bool> where it.size <= 2

fn TheoryStep.text(self) -> Text {
  bindings = @bindings.map(written_id).join("")
  triggers = @triggers.map(written_id).join("")
  axiom = @axiom.map(which => if which { "1" } else { "2" }) else ""
  "[inst-discovered] theory-solving 0 {@theory}#{axiom}{bindings} ;{triggers}\n"
    + "[instance] 0{@fact.map(written_id) else ""}\n[end-of-instance]\n"
}

fn written_id(which: Bool) -> Text {
  if which { " #1" } else { " #2" }
}

// No identifier is reused here, so the lines themselves say whether the work is the same.
test "a theory's step only repeats one whose lines are the same" (steps: List<TheoryStep>) {
  texts = steps.map(step => step.text())
  found = replay(start + texts.map(text => "[push] 0\n{text}[pop] 1 1\n").join(""))
  for id, use in found.uses {
    if use.repeat_of is some(first) { expect texts[first] == texts[id] }
  }
}

type Word = a | b | c
type Step = guess | retreat(u8) | use(trigger: Word, product: Word)

// The model keeps, for each open branch, the uses that were made in it.
data Made { number: Int, trigger: Word, product: Word }

test "charges, ancestry and repeats agree with a plain model" (steps: List<Step>) {
  var log = Log.new(), open: List<(Int, List<Made>)> = [(0, [])], branch_count = 1
  var tried = List<Word>(), charges = List<Int>(), producers = List<List<UseId?>>()
  var repeated = List<Bool>()
  for step in steps {
    match step {
      :guess => {
        log.guess("p")
        open.push((branch_count, []))
        branch_count += 1
      }
      :retreat(wanted) => {
        count = Int(wanted) % open.size
        log.retreat(count)
        open.truncate(open.size - count)
      }
      :use(trigger, product) => {
        log.use("A", [trigger.name], [product.name])
        live = open.flat_map(((_, made)) => made)
        producers.push([live.first_where(made => made.product == trigger)?.number])
        repeated.push(tried.has(trigger) and not live.any(made => made.trigger == trigger))
        open[open.size - 1].1.push(Made { number: tried.size, trigger, product })
        charges.push(open[open.size - 1].0)
        tried.push(trigger)
      }
    }
  }

  found = replay(log.text)
  expect found.branches.charges == charges
  expect found.producers() == producers
  expect found.uses.map(use => use.is_repeat()) == repeated
}
