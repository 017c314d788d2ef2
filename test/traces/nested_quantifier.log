[tool-version] Z3 4.12.2
[mk-app] #1 true
[mk-var] #2 0
[mk-app] #3 x
[attach-enode] #3 0
[mk-app] #4 f #3
[attach-enode] #4 0
[mk-app] #5 p #2
[mk-app] #6 r #2
[mk-app] #7 pattern #5
[mk-quant] #8 k!7 1 #7 #6
[mk-app] #9 s #2
[mk-app] #10 pattern #9
[mk-quant] #11 k!9 1 #10 #5
[mk-app] #12 pattern #6
[mk-quant] #13 k!9 1 #12 #9
[mk-app] #14 c
[mk-app] #15 f #2
[mk-app] #16 g #2 #14
[mk-app] #17 f #16
[mk-app] #18 pattern #15
[mk-quant] #19 k!7 1 #18 #17
[mk-app] #20 g #3 #14
[mk-app] #21 f #20
[new-match] 0x1 #19 #18 #3 ; #4
[instance] 0x1 ; 1
[attach-enode] #14 0
[attach-enode] #20 0
[attach-enode] #21 0
[end-of-instance]
[mk-app] #22 next #14
[mk-app] #23 g #2 #22
[mk-app] #24 f #23
[mk-quant] #25 k!7 1 #18 #24
[mk-app] #26 g #20 #22
[mk-app] #27 f #26
[new-match] 0x2 #25 #18 #20 ; #21
[instance] 0x2 ; 1
[attach-enode] #22 0
[attach-enode] #26 0
[attach-enode] #27 0
[end-of-instance]
[mk-app] #28 next #22
[mk-app] #29 g #2 #28
[mk-app] #30 f #29
[mk-quant] #31 k!7 1 #18 #30
[mk-app] #32 g #26 #28
[mk-app] #33 f #32
[new-match] 0x3 #31 #18 #26 ; #27
[instance] 0x3 ; 1
[attach-enode] #28 0
[attach-enode] #32 0
[attach-enode] #33 0
[end-of-instance]
[mk-app] #34 next #28
[mk-app] #35 g #2 #34
[mk-app] #36 f #35
[mk-quant] #37 k!7 1 #18 #36
[mk-app] #38 g #32 #34
[mk-app] #39 f #38
[new-match] 0x4 #37 #18 #32 ; #33
[instance] 0x4 ; 1
[attach-enode] #34 0
[attach-enode] #38 0
[attach-enode] #39 0
[end-of-instance]
[mk-app] #40 next #34
[mk-app] #41 g #2 #40
[mk-app] #42 f #41
[mk-quant] #43 k!7 1 #18 #42
[mk-app] #44 g #38 #40
[mk-app] #45 f #44
[new-match] 0x5 #43 #18 #38 ; #39
[instance] 0x5 ; 1
[attach-enode] #40 0
[attach-enode] #44 0
[attach-enode] #45 0
[end-of-instance]
[mk-app] #46 p #3
[attach-enode] #46 0
[mk-app] #47 r #3
[new-match] 0x6 #8 #7 #3 ; #46
[instance] 0x6 ; 1
[attach-enode] #47 0
[end-of-instance]
[mk-app] #48 s #3
[new-match] 0x7 #13 #12 #3 ; #47
[instance] 0x7 ; 1
[attach-enode] #48 0
[end-of-instance]
