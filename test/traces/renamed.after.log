[tool-version] Z3 4.12.2
[mk-var] #1 0
[mk-app] #2 p #1
[mk-app] #3 r #1
[mk-app] #4 pattern #2
[mk-quant] #5 k!1 1 #4 #3
[mk-app] #6 c1
[mk-app] #7 p #6
[attach-enode] #6 0
[attach-enode] #7 0
[new-match] 0x1 #5 #4 #6 ; #7
[instance] 0x1 ; 1
[end-of-instance]
[mk-app] #8 f #1
[mk-app] #9 a
[mk-app] #10 g #1 #9
[mk-app] #11 pattern #8
[mk-quant] #12 k!3 1 #11 #10
[mk-app] #13 c2
[mk-app] #14 f #13
[attach-enode] #13 0
[attach-enode] #14 0
[new-match] 0x2 #12 #11 #13 ; #14
[instance] 0x2 ; 1
[end-of-instance]
[mk-app] #15 c3
[mk-app] #16 f #15
[attach-enode] #15 0
[attach-enode] #16 0
[new-match] 0x3 #12 #11 #15 ; #16
[instance] 0x3 ; 1
[end-of-instance]
[mk-app] #17 b
[mk-app] #18 g #1 #17
[mk-quant] #19 k!4 1 #11 #18
[mk-app] #20 c4
[mk-app] #21 f #20
[attach-enode] #20 0
[attach-enode] #21 0
[new-match] 0x4 #19 #11 #20 ; #21
[instance] 0x4 ; 1
[end-of-instance]
[mk-app] #22 c
[mk-app] #23 g #1 #22
[mk-quant] #24 k!5 1 #11 #23
[mk-app] #25 c5
[mk-app] #26 f #25
[attach-enode] #25 0
[attach-enode] #26 0
[new-match] 0x5 #24 #11 #25 ; #26
[instance] 0x5 ; 1
[end-of-instance]
[mk-app] #27 c6
[mk-app] #28 f #27
[attach-enode] #27 0
[attach-enode] #28 0
[new-match] 0x6 #24 #11 #27 ; #28
[instance] 0x6 ; 1
[end-of-instance]
[mk-app] #29 in #1
[mk-app] #30 pattern #29
[mk-quant] #31 list.dfy.14:30 1 #30 #29
[mk-app] #32 set #1
[mk-app] #33 or #32 #31
[mk-app] #34 pattern #32
[mk-quant] #35 list.dfy.14:5 1 #34 #33
[mk-app] #36 c7
[mk-app] #37 set #36
[attach-enode] #36 0
[attach-enode] #37 0
[new-match] 0x7 #35 #34 #36 ; #37
[instance] 0x7 ; 1
[end-of-instance]
[mk-app] #38 c8
[mk-app] #39 set #38
[attach-enode] #38 0
[attach-enode] #39 0
[new-match] 0x8 #35 #34 #38 ; #39
[instance] 0x8 ; 1
[end-of-instance]
[mk-app] #40 c9
[mk-app] #41 set #40
[attach-enode] #40 0
[attach-enode] #41 0
[new-match] 0x9 #35 #34 #40 ; #41
[instance] 0x9 ; 1
[end-of-instance]
[mk-app] #42 e #1
[mk-app] #43 pattern #42
[mk-quant] #44 edited 1 #43 #3
[mk-app] #45 c10
[mk-app] #46 e #45
[attach-enode] #45 0
[attach-enode] #46 0
[new-match] 0xa #44 #43 #45 ; #46
[instance] 0xa ; 1
[end-of-instance]
[mk-app] #47 c11
[mk-app] #48 e #47
[attach-enode] #47 0
[attach-enode] #48 0
[new-match] 0xb #44 #43 #47 ; #48
[instance] 0xb ; 1
[end-of-instance]
[inst-discovered] theory-solving 0x0 array# ; #9
[instance] 0x0
[end-of-instance]
