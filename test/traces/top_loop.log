[tool-version] Z3 4.12.2
[mk-var] #1 0
[mk-app] #2 f #1
[mk-app] #3 next #1
[mk-app] #4 f #3
[mk-app] #5 pattern #2
[mk-quant] #6 walk 1 #5 #4
[mk-app] #7 g #1
[mk-app] #8 g #3
[mk-app] #9 pattern #7
[mk-quant] #10 climb 1 #9 #8
[mk-app] #11 c
[mk-app] #12 g #11
[attach-enode] #11 0
[attach-enode] #12 0
[mk-app] #13 next #11
[mk-app] #14 g #13
[new-match] 0x1 #10 #9 #11 ; #12
[instance] 0x1 ; 1
[attach-enode] #13 0
[attach-enode] #14 0
[end-of-instance]
[mk-app] #15 next #13
[mk-app] #16 g #15
[new-match] 0x2 #10 #9 #13 ; #14
[instance] 0x2 ; 1
[attach-enode] #15 0
[attach-enode] #16 0
[end-of-instance]
[mk-app] #17 next #15
[mk-app] #18 g #17
[new-match] 0x3 #10 #9 #15 ; #16
[instance] 0x3 ; 1
[attach-enode] #17 0
[attach-enode] #18 0
[end-of-instance]
[mk-app] #19 p
[attach-enode] #19 0
[push] 0
[assign] #19 decision axiom
[mk-app] #20 f #11
[attach-enode] #20 0
[mk-app] #21 f #13
[new-match] 0x4 #6 #5 #11 ; #20
[instance] 0x4 ; 1
[attach-enode] #21 0
[end-of-instance]
[mk-app] #22 f #15
[new-match] 0x5 #6 #5 #13 ; #21
[instance] 0x5 ; 1
[attach-enode] #22 0
[end-of-instance]
[mk-app] #23 f #17
[new-match] 0x6 #6 #5 #15 ; #22
[instance] 0x6 ; 1
[attach-enode] #23 0
[end-of-instance]
[conflict] #1
[pop] 1 1
[push] 0
[assign] (not #19) decision axiom
[mk-app] #20 f #11
[attach-enode] #20 0
[mk-app] #21 f #13
[new-match] 0x7 #6 #5 #11 ; #20
[instance] 0x7 ; 1
[attach-enode] #21 0
[end-of-instance]
[mk-app] #22 f #15
[new-match] 0x8 #6 #5 #13 ; #21
[instance] 0x8 ; 1
[attach-enode] #22 0
[end-of-instance]
[mk-app] #23 f #17
[new-match] 0x9 #6 #5 #15 ; #22
[instance] 0x9 ; 1
[attach-enode] #23 0
[end-of-instance]
[mk-app] #24 next #17
[mk-app] #25 f #24
[new-match] 0xa #6 #5 #17 ; #23
[instance] 0xa ; 1
[attach-enode] #24 0
[attach-enode] #25 0
[end-of-instance]
