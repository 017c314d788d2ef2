[tool-version] Z3 4.12.2
[mk-var] #1 0
[mk-app] #2 f #1
[mk-app] #3 next #1
[mk-app] #4 f #3
[mk-app] #5 pattern #2
[mk-quant] #6 A 1 #5 #4
[mk-app] #7 q
[attach-enode] #7 0
[mk-app] #8 c
[mk-app] #9 f #8
[attach-enode] #8 0
[attach-enode] #9 0
[mk-app] #10 next #8
[mk-app] #11 f #10
[new-match] 0x1 #6 #5 #8 ; #9
[instance] 0x1 ; 1
[attach-enode] #10 0
[attach-enode] #11 0
[end-of-instance]
[mk-app] #12 p
[attach-enode] #12 0
[push] 0
[assign] #12 decision axiom
[mk-app] #13 g #8
[attach-enode] #13 0
[mk-app] #14 g #10
[new-match] 0x2 #6 #5 #8 ; #13
[instance] 0x2 ; 1
[attach-enode] #14 0
[end-of-instance]
[mk-app] #15 next #10
[mk-app] #16 g #15
[new-match] 0x3 #6 #5 #10 ; #14
[instance] 0x3 ; 1
[attach-enode] #15 0
[attach-enode] #16 0
[end-of-instance]
[push] 1
[assign] #7 decision axiom
[mk-app] #17 h #8
[attach-enode] #17 0
[mk-app] #18 h #10
[new-match] 0x4 #6 #5 #8 ; #17
[instance] 0x4 ; 1
[attach-enode] #18 0
[end-of-instance]
[conflict] #1
[pop] 2 2
[push] 0
[assign] (not #12) decision axiom
[mk-app] #13 h #8
[attach-enode] #13 0
[mk-app] #14 h #10
[new-match] 0x5 #6 #5 #8 ; #13
[instance] 0x5 ; 1
[attach-enode] #14 0
[end-of-instance]
[mk-app] #15 next #10
[mk-app] #16 h #15
[new-match] 0x6 #6 #5 #10 ; #14
[instance] 0x6 ; 1
[attach-enode] #15 0
[attach-enode] #16 0
[end-of-instance]
[mk-app] #17 next #15
[mk-app] #18 h #17
[new-match] 0x7 #6 #5 #15 ; #16
[instance] 0x7 ; 1
[attach-enode] #17 0
[attach-enode] #18 0
[end-of-instance]
[pop] 1 1
[push] 0
