[tool-version] Z3 4.12.2
[mk-app] #1 true
[mk-var] #2 0
[mk-app] #3 f #2
[mk-app] #4 pattern #3
[mk-quant] #5 größer 1 #4 #3
[attach-var-names] #5 (|x| ; |Int|)
[mk-lambda] #6 k!1 1 #3
[mk-app] #7 Int
[attach-meaning] #7 arith 7
[mk-app] #8 f #7
[attach-enode] #8 0
[begin-check] 0
[push] 0
[decide-and-or] #1 #8
[assign] (not #8) decision axiom
[eq-expl] #7 root
[new-match] 0xa #5 #4 #7 ; #8
[mk-app] #9 f #8
[mk-proof] #10 quant-inst #9
[instance] 0xa #10 ; 1
[inst-discovered] theory-solving 0 arith# ; #7
[instance] 0 #1
[end-of-instance]
[attach-enode] #9 1
[end-of-instance]
[assign] #9 bin 3
[new-match] 0xb #5 #4 #8 ; #9
[mk-app] #11 f #9
[instance] 0xb ; 2
[attach-enode] #11 2
[end-of-instance]
[push] 1
[assign] #11 decision axiom
[new-match] 0xc #5 #4 #9 ; (#11 #8)
[instance] 0xc ; 3
[end-of-instance]
[resolve-process] (not #11)
[resolve-lit] 0 #9
[conflict] (not #11) #8
[pop] 2 2
[inst-discovered] MBQI 0xd #5 #7
[instance] 0xd ; 1
[end-of-instance]
[query-done] 0
[eof]
