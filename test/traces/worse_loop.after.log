[tool-version] Z3 4.12.2
[mk-var] #1 0
[mk-app] #2 len #1
[mk-app] #3 tail #1
[mk-app] #4 len #3
[mk-app] #5 pattern #2
[mk-quant] #6 length 1 #5 #4
[mk-app] #7 ht #1
[mk-app] #8 left #1
[mk-app] #9 ht #8
[mk-app] #10 pattern #7
[mk-quant] #11 height 1 #10 #9
[mk-app] #12 app #1
[mk-app] #13 cons #1
[mk-app] #14 app #13
[mk-app] #15 pattern #12
[mk-quant] #16 append 1 #15 #14
[mk-app] #17 pos #1
[mk-quant] #18 len_positive 1 #5 #17
[mk-app] #19 xs
[mk-app] #20 tail #19
[mk-app] #21 len #19
[attach-enode] #19 0
[attach-enode] #21 0
[mk-app] #22 len #20
[new-match] 0x1 #6 #5 #19 ; #21
[instance] 0x1 ; 1
[attach-enode] #20 0
[attach-enode] #22 0
[end-of-instance]
[mk-app] #23 tail #20
[mk-app] #24 len #23
[new-match] 0x2 #6 #5 #20 ; #22
[instance] 0x2 ; 1
[attach-enode] #23 0
[attach-enode] #24 0
[end-of-instance]
[mk-app] #25 tail #23
[mk-app] #26 len #25
[new-match] 0x3 #6 #5 #23 ; #24
[instance] 0x3 ; 1
[attach-enode] #25 0
[attach-enode] #26 0
[end-of-instance]
[mk-app] #27 tail #25
[mk-app] #28 len #27
[new-match] 0x4 #6 #5 #25 ; #26
[instance] 0x4 ; 1
[attach-enode] #27 0
[attach-enode] #28 0
[end-of-instance]
[mk-app] #29 tail #27
[mk-app] #30 len #29
[new-match] 0x5 #6 #5 #27 ; #28
[instance] 0x5 ; 1
[attach-enode] #29 0
[attach-enode] #30 0
[end-of-instance]
[mk-app] #31 pos #29
[new-match] 0x6 #18 #5 #29 ; #30
[instance] 0x6 ; 1
[attach-enode] #31 0
[end-of-instance]
[mk-app] #32 pos #20
[new-match] 0x7 #18 #5 #20 ; #22
[instance] 0x7 ; 1
[attach-enode] #32 0
[end-of-instance]
[mk-app] #33 pos #23
[new-match] 0x8 #18 #5 #23 ; #24
[instance] 0x8 ; 1
[attach-enode] #33 0
[end-of-instance]
[mk-app] #34 tree
[mk-app] #35 left #34
[mk-app] #36 ht #34
[attach-enode] #34 0
[attach-enode] #36 0
[mk-app] #37 ht #35
[new-match] 0x9 #11 #10 #34 ; #36
[instance] 0x9 ; 1
[attach-enode] #35 0
[attach-enode] #37 0
[end-of-instance]
[mk-app] #38 left #35
[mk-app] #39 ht #38
[new-match] 0xa #11 #10 #35 ; #37
[instance] 0xa ; 1
[attach-enode] #38 0
[attach-enode] #39 0
[end-of-instance]
[mk-app] #40 left #38
[mk-app] #41 ht #40
[new-match] 0xb #11 #10 #38 ; #39
[instance] 0xb ; 1
[attach-enode] #40 0
[attach-enode] #41 0
[end-of-instance]
[mk-app] #42 left #40
[mk-app] #43 ht #42
[new-match] 0xc #11 #10 #40 ; #41
[instance] 0xc ; 1
[attach-enode] #42 0
[attach-enode] #43 0
[end-of-instance]
[mk-app] #44 left #42
[mk-app] #45 ht #44
[new-match] 0xd #11 #10 #42 ; #43
[instance] 0xd ; 1
[attach-enode] #44 0
[attach-enode] #45 0
[end-of-instance]
[mk-app] #46 left #44
[mk-app] #47 ht #46
[new-match] 0xe #11 #10 #44 ; #45
[instance] 0xe ; 1
[attach-enode] #46 0
[attach-enode] #47 0
[end-of-instance]
[mk-app] #48 left #46
[mk-app] #49 ht #48
[new-match] 0xf #11 #10 #46 ; #47
[instance] 0xf ; 1
[attach-enode] #48 0
[attach-enode] #49 0
[end-of-instance]
[mk-app] #50 ys
[mk-app] #51 cons #50
[mk-app] #52 app #50
[attach-enode] #50 0
[attach-enode] #52 0
[mk-app] #53 app #51
[new-match] 0x10 #16 #15 #50 ; #52
[instance] 0x10 ; 1
[attach-enode] #51 0
[attach-enode] #53 0
[end-of-instance]
[mk-app] #54 cons #51
[mk-app] #55 app #54
[new-match] 0x11 #16 #15 #51 ; #53
[instance] 0x11 ; 1
[attach-enode] #54 0
[attach-enode] #55 0
[end-of-instance]
