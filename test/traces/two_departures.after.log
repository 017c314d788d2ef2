[tool-version] Z3 4.12.2
[mk-var] #1 0
[mk-app] #2 x
[mk-app] #3 f #1
[mk-app] #4 g #1
[mk-app] #5 pattern #3
[mk-quant] #6 step 1 #5 #4
[mk-app] #7 h #1
[mk-app] #8 done #1
[mk-app] #9 pattern #4 #7
[mk-quant] #10 join 1 #9 #8
[mk-app] #11 p #1
[mk-app] #12 pattern #11
[mk-quant] #13 early 1 #12 #3
[mk-quant] #14 late 1 #12 #7
[mk-app] #15 p #2
[attach-enode] #2 0
[attach-enode] #15 0
[push] 0
[assign] #15 decision axiom
[mk-app] #16 f #2
[new-match] 0x1 #13 #12 #2 ; #15
[instance] 0x1 ; 1
[attach-enode] #16 0
[end-of-instance]
[mk-app] #17 h #2
[new-match] 0x2 #14 #12 #2 ; #15
[instance] 0x2 ; 1
[attach-enode] #17 0
[end-of-instance]
[mk-app] #18 g #2
[new-match] 0x3 #6 #5 #2 ; #16
[instance] 0x3 ; 1
[attach-enode] #18 0
[end-of-instance]
[mk-app] #19 done #2
[new-match] 0x4 #10 #9 #2 ; #18 #17
[instance] 0x4 ; 1
[attach-enode] #19 0
[end-of-instance]
[conflict] #15
[pop] 1 1
[mk-app] #16 f #2
[attach-enode] #16 0
[mk-app] #17 g #2
[new-match] 0x5 #6 #5 #2 ; #16
[instance] 0x5 ; 1
[attach-enode] #17 0
[end-of-instance]
[mk-app] #18 h #2
[new-match] 0x6 #14 #12 #2 ; #15
[instance] 0x6 ; 1
[attach-enode] #18 0
[end-of-instance]
[mk-app] #19 done #2
[new-match] 0x7 #10 #9 #2 ; #17 #18
[instance] 0x7 ; 1
[attach-enode] #19 0
[end-of-instance]
