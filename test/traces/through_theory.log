[tool-version] Z3 4.12.2
[mk-var] #1 0
[mk-app] #2 len #1
[mk-app] #3 next #1
[mk-app] #4 pos #3
[mk-app] #5 pattern #2
[mk-quant] #6 unfold 1 #5 #4
[mk-app] #7 le #1
[mk-app] #8 ok #3
[mk-app] #9 pattern #7
[mk-quant] #10 in_range 1 #9 #8
[mk-app] #11 seen #3
[mk-quant] #12 side 1 #5 #11
[mk-app] #13 s
[mk-app] #14 len #13
[attach-enode] #13 0
[attach-enode] #14 0
[mk-app] #15 H
[mk-app] #16 good #15
[attach-enode] #15 0
[attach-enode] #16 0
[mk-app] #17 pos #14
[new-match] 0x1 #6 #5 #13 ; #14
[instance] 0x1 ; 1
[attach-enode] #17 0
[end-of-instance]
[mk-app] #18 seen #13
[new-match] 0x2 #12 #5 #13 ; #14
[instance] 0x2 ; 1
[attach-enode] #18 0
[end-of-instance]
[mk-app] #19 p
[attach-enode] #19 0
[push] 0
[assign] #19 decision axiom
[mk-app] #20 zero
[mk-app] #21 le #20 #14
[inst-discovered] theory-solving 0x3 arith# ; #17
[instance] 0x3
[attach-enode] #20 0
[attach-enode] #21 0
[end-of-instance]
[mk-app] #22 ok #13
[new-match] 0x4 #10 #9 #13 ; #18 #21 #16
[instance] 0x4 ; 1
[attach-enode] #22 0
[end-of-instance]
