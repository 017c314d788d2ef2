[tool-version] Z3 4.12.2
[mk-var] #1 0
[mk-app] #2 f #1
[mk-app] #3 next #1
[mk-app] #4 f #3
[mk-app] #5 pattern #2
[mk-quant] #6 walk 1 #5 #4
[mk-app] #7 p
[attach-enode] #7 0
[push] 0
[assign] #7 decision axiom
[mk-app] #8 c
[mk-app] #9 f #8
[attach-enode] #8 0
[attach-enode] #9 0
[mk-app] #10 next #8
[mk-app] #11 f #10
[new-match] 0x1 #6 #5 #8 ; #9
[instance] 0x1 ; 1
[attach-enode] #10 0
[attach-enode] #11 0
[end-of-instance]
[mk-app] #12 next #10
[mk-app] #13 f #12
[new-match] 0x2 #6 #5 #10 ; #11
[instance] 0x2 ; 1
[attach-enode] #12 0
[attach-enode] #13 0
[end-of-instance]
[mk-app] #14 next #12
[mk-app] #15 f #14
[new-match] 0x3 #6 #5 #12 ; #13
[instance] 0x3 ; 1
[attach-enode] #14 0
[attach-enode] #15 0
[end-of-instance]
[mk-app] #16 next #14
[mk-app] #17 f #16
[new-match] 0x4 #6 #5 #14 ; #15
[instance] 0x4 ; 1
[attach-enode] #16 0
[attach-enode] #17 0
[end-of-instance]
[mk-app] #18 next #16
[mk-app] #19 f #18
[new-match] 0x5 #6 #5 #16 ; #17
[instance] 0x5 ; 1
[attach-eno