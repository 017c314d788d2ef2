[tool-version] Z3 4.12.2
[mk-app] #1 true
[mk-var] #2 0
[mk-app] #3 x
[attach-enode] #3 0
[mk-app] #4 f #3
[attach-enode] #4 0
[mk-app] #5 f #2
[mk-app] #6 a #2
[mk-app] #7 f #6
[mk-app] #8 pattern #5
[mk-quant] #9 k!1 1 #8 #7
[mk-app] #10 b #6
[mk-app] #11 f #10
[mk-app] #12 pattern #7
[mk-quant] #13 k!1 1 #12 #11
[mk-app] #14 c #10
[mk-app] #15 f #14
[mk-app] #16 pattern #11
[mk-quant] #17 k!1 1 #16 #15
[mk-app] #18 d #14
[mk-app] #19 f #18
[mk-app] #20 pattern #15
[mk-quant] #21 k!1 1 #20 #19
[mk-app] #22 e #18
[mk-app] #23 f #22
[mk-app] #24 pattern #19
[mk-quant] #25 k!1 1 #24 #23
[mk-app] #26 a #3
[mk-app] #27 f #26
[new-match] 0x1 #9 #8 #3 ; #4
[instance] 0x1 ; 1
[attach-enode] #26 0
[attach-enode] #27 0
[end-of-instance]
[mk-app] #28 b #26
[mk-app] #29 f #28
[new-match] 0x2 #13 #12 #3 ; #27
[instance] 0x2 ; 1
[attach-enode] #28 0
[attach-enode] #29 0
[end-of-instance]
[mk-app] #30 c #28
[mk-app] #31 f #30
[new-match] 0x3 #17 #16 #3 ; #29
[instance] 0x3 ; 1
[attach-enode] #30 0
[attach-enode] #31 0
[end-of-instance]
[mk-app] #32 d #30
[mk-app] #33 f #32
[new-match] 0x4 #21 #20 #3 ; #31
[instance] 0x4 ; 1
[attach-enode] #32 0
[attach-enode] #33 0
[end-of-instance]
[mk-app] #34 e #32
[mk-app] #35 f #34
[new-match] 0x5 #25 #24 #3 ; #33
[instance] 0x5 ; 1
[attach-enode] #34 0
[attach-enode] #35 0
[end-of-instance]
