expect parse("[mk-app] #7 f #5 datatype#6")
  == :expression("#7", :application, "f", ["#5", "datatype#6"])

expect parse("[mk-app] #7 x#0") == :expression("#7", :application, "x#0", [])
expect parse("[mk-app] #7 |two words| #5") == :expression("#7", :application, "|two words|", ["#5"])

expect parse("[mk-quant] #9 a rule 2 #7 #8")
  == :expression("#9", :quantifier, "a rule", ["#7", "#8"])

expect parse("[mk-var] #3 1") == :expression("#3", :variable, "?1", [])
expect parse("[attach-meaning] #4 arith (- 1)") == :meaning("#4", "(- 1)")
expect parse("[instance] 0x5d #12 ; 3") == :begin_use("0x5d", "#12")
expect parse("[instance] 0x5d ; 3") == :begin_use("0x5d", none)
expect parse("[instance] 0 #12") == :begin_use("0", "#12")
expect parse("[attach-enode] #7 3") == :produced("#7")
expect parse("[end-of-instance]\r") == :end_use
expect parse("[push] 0") == :open_branch(0)
expect parse("[pop] 2 5") == :retreat(2, 5)
expect parse("[assign] #7 decision axiom") == :guess("#7", false)
expect parse("[assign] (not #7) decision axiom") == :guess("#7", true)
expect parse("[assign] #7 justification -1: 4") == :mention(["#7"])
expect parse("[assign] (not #7) justification 5: (p decision x#0)") == :mention(["#7"])
expect parse("[assign] true axiom") == :mention([])
expect parse("[conflict] (not #7) #8") == :conflict(["#7", "#8"])
expect parse("[eq-expl] #7 root") == :mention(["#7"])
expect parse("[eq-expl] #7 cg (#1 #2) ; #8") == :mention(["#7", "#1", "#2", "#8"])
expect parse("[attach-var-names] #9 (x#0 ; Int)") == :mention(["#9"])
expect parse("[begin-check] 0") == :irrelevant
expect parse("hello") == :unknown

test "a match lists its bindings and its triggers" {
  expect parse("[new-match] 0x5d #9 #7 #1 #2 ; #3 (#4 #5)") == :matched(Match {
    fingerprint: "0x5d",
    source: :quantifier("#9", "#7"),
    bindings: ["#1", "#2"],
    triggers: ["#3", "#4", "#5"],
  })

  expect parse("[inst-discovered] theory-solving 0 arith# ; #3") == :matched(Match {
    fingerprint: "0",
    source: :theory("arith", none),
    bindings: [],
    triggers: ["#3"],
  })

  expect parse("[inst-discovered] MBQI 0 #9 #1") == :matched(Match {
    fingerprint: "0",
    source: :quantifier("#9", none),
    bindings: ["#1"],
    triggers: ["#1"],
  })
}

test "a known record with the wrong fields is malformed" {
  line = each(
    "[mk-app] #7",
    "[mk-app] seven f",
    "[mk-quant] #9 rule #7 #8",
    "[mk-quant] #9 1 #7 #8",
    "[mk-var] #3 x",
    "[attach-meaning] #4 arith",
    "[new-match] 0x5d #9 #7 #1",
    "[new-match] 0x5d #9 #7 #1 ; x",
    "[inst-discovered] magic 0 #9",
    "[new-match] 0x5d #9 pattern #1 ; #3",
    "[instance]",
    "[instance] 0x5d 12 ; 3",
    "[instance] 0x5d #12 #13",
    "[instance] 0x5d ;",
    "[instance] 0x5d 12 #13",
    "[instance] ; 3",
    "[attach-enode] #7",
    "[attach-enode] #7 #8",
    "[end-of-instance] #7",
    "[conflict] #7 #",
    "[eq-expl] #x root",
    "[attach-var-names]",
    "[assign] #7",
    "[assign] seven decision axiom",
    "[attach-enode] #",
    "[push] -1",
    "[pop] 1",
    "[pop] 1 99999999999999999999",
    "[assign] (not #7 decision axiom",
  )
  expect parse(line) fails Malformed { .. }
}

expect has_second_tag("[assign] #7 bin 3[pop] 1 1")
expect has_second_tag("[mk-app] #7 a[0][end-of-instance]")
expect not has_second_tag("[mk-app] #7 a[0] #5")
expect not has_second_tag("[pop] 1 1")
