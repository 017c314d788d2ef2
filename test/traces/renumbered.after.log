[tool-version] Z3 4.12.2
[mk-var] #1 0
[mk-app] #2 f #1
[mk-app] #3 next #1
[mk-app] #4 f #3
[mk-app] #5 pattern #2
[mk-quant] #6 k!2 1 #5 #4
[mk-app] #7 g #1
[mk-quant] #8 k!1 1 #5 #7
[mk-app] #9 x
[mk-app] #10 next #9
[mk-app] #11 f #9
[attach-enode] #9 0
[attach-enode] #11 0
[mk-app] #12 f #10
[new-match] 0x1 #6 #5 #9 ; #11
[instance] 0x1 ; 1
[attach-enode] #10 0
[attach-enode] #12 0
[end-of-instance]
[mk-app] #13 next #10
[mk-app] #14 f #13
[new-match] 0x2 #6 #5 #10 ; #12
[instance] 0x2 ; 1
[attach-enode] #13 0
[attach-enode] #14 0
[end-of-instance]
[mk-app] #15 next #13
[mk-app] #16 f #15
[new-match] 0x3 #6 #5 #13 ; #14
[instance] 0x3 ; 1
[attach-enode] #15 0
[attach-enode] #16 0
[end-of-instance]
[mk-app] #17 next #15
[mk-app] #18 f #17
[new-match] 0x4 #6 #5 #15 ; #16
[instance] 0x4 ; 1
[attach-enode] #17 0
[attach-enode] #18 0
[end-of-instance]
[mk-app] #19 next #17
[mk-app] #20 f #19
[new-match] 0x5 #6 #5 #17 ; #18
[instance] 0x5 ; 1
[attach-enode] #19 0
[attach-enode] #20 0
[end-of-instance]
[mk-app] #21 g #19
[new-match] 0x6 #8 #5 #19 ; #20
[instance] 0x6 ; 1
[attach-enode] #21 0
[end-of-instance]
