[tool-version] Z3 4.12.2
[mk-var] #1 0
[mk-app] #2 p #1
[mk-app] #3 q #1
[mk-app] #4 pattern #2
[mk-quant] #5 k!1 1 #4 #3
[mk-app] #6 c1
[mk-app] #7 p #6
[attach-enode] #6 0
[attach-enode] #7 0
[new-match] 0x1 #5 #4 #6 ; #7
[instance] 0x1 ; 1
[end-of-instance]
[mk-app] #8 f #1
[mk-app] #9 a
[mk-app] #10 g #1 #9
[mk-app] #11 pattern #8
[mk-quant] #12 k!2 1 #11 #10
[mk-app] #13 c2
[mk-app] #14 f #13
[attach-enode] #13 0
[attach-enode] #14 0
[new-match] 0x2 #12 #11 #13 ; #14
[instance] 0x2 ; 1
[end-of-instance]
[mk-app] #15 b
[mk-app] #16 g #1 #15
[mk-quant] #17 k!3 1 #11 #16
[mk-app] #18 c3
[mk-app] #19 f #18
[attach-enode] #18 0
[attach-enode] #19 0
[new-match] 0x3 #17 #11 #18 ; #19
[instance] 0x3 ; 1
[end-of-instance]
[mk-app] #20 c4
[mk-app] #21 f #20
[attach-enode] #20 0
[attach-enode] #21 0
[new-match] 0x4 #17 #11 #20 ; #21
[instance] 0x4 ; 1
[end-of-instance]
[mk-app] #22 in #1
[mk-app] #23 pattern #22
[mk-quant] #24 list.dfy.12:30 1 #23 #22
[mk-app] #25 set #1
[mk-app] #26 or #25 #24
[mk-app] #27 pattern #25
[mk-quant] #28 list.dfy.12:5 1 #27 #26
[mk-app] #29 c5
[mk-app] #30 set #29
[attach-enode] #29 0
[attach-enode] #30 0
[new-match] 0x5 #28 #27 #29 ; #30
[instance] 0x5 ; 1
[end-of-instance]
[mk-app] #31 e #1
[mk-app] #32 pattern #31
[mk-quant] #33 edited 1 #32 #3
[mk-app] #34 c6
[mk-app] #35 e #34
[attach-enode] #34 0
[attach-enode] #35 0
[new-match] 0x6 #33 #32 #34 ; #35
[instance] 0x6 ; 1
[end-of-instance]
[inst-discovered] theory-solving 0x0 arith# ; #9
[instance] 0x0
[end-of-instance]
