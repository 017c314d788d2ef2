[tool-version] Z3 4.12.2
[mk-var] #1 0
[mk-app] #2 len #1
[mk-app] #3 tail #1
[mk-app] #4 len #3
[mk-app] #5 pattern #2
[mk-quant] #6 list_unroll 1 #5 #4
[mk-app] #7 valid #1
[mk-app] #8 parent #1
[mk-app] #9 valid #8
[mk-app] #10 pattern #7
[mk-quant] #11 valid_parent 1 #10 #9
[mk-app] #12 key #1
[mk-app] #13 positive #1
[mk-app] #14 pattern #12
[mk-quant] #15 key_positive 1 #14 #13
[push] 0
[mk-app] #16 a
[mk-app] #17 key #16
[attach-enode] #16 0
[attach-enode] #17 0
[mk-app] #18 positive #16
[new-match] 0x1 #15 #14 #16 ; #17
[instance] 0x1 ; 1
[attach-enode] #18 0
[end-of-instance]
[mk-app] #19 b
[mk-app] #20 key #19
[attach-enode] #19 0
[attach-enode] #20 0
[mk-app] #21 positive #19
[new-match] 0x2 #15 #14 #19 ; #20
[instance] 0x2 ; 1
[attach-enode] #21 0
[end-of-instance]
[mk-app] #22 c
[mk-app] #23 key #22
[attach-enode] #22 0
[attach-enode] #23 0
[mk-app] #24 positive #22
[new-match] 0x3 #15 #14 #22 ; #23
[instance] 0x3 ; 1
[attach-enode] #24 0
[end-of-instance]
[mk-app] #25 xs
[mk-app] #26 len #25
[attach-enode] #25 0
[attach-enode] #26 0
[mk-app] #27 tail #25
[mk-app] #28 len #27
[new-match] 0x4 #6 #5 #25 ; #26
[instance] 0x4 ; 1
[attach-enode] #27 0
[attach-enode] #28 0
[end-of-instance]
[mk-app] #29 tail #27
[mk-app] #30 len #29
[new-match] 0x5 #6 #5 #27 ; #28
[instance] 0x5 ; 1
[attach-enode] #29 0
[attach-enode] #30 0
[end-of-instance]
[mk-app] #31 tail #29
[mk-app] #32 len #31
[new-match] 0x6 #6 #5 #29 ; #30
[instance] 0x6 ; 1
[attach-enode] #31 0
[attach-enode] #32 0
[end-of-instance]
[mk-app] #33 tail #31
[mk-app] #34 len #33
[new-match] 0x7 #6 #5 #31 ; #32
[instance] 0x7 ; 1
[attach-enode] #33 0
[attach-enode] #34 0
[end-of-instance]
[mk-app] #35 tail #33
[mk-app] #36 len #35
[new-match] 0x8 #6 #5 #33 ; #34
[instance] 0x8 ; 1
[attach-enode] #35 0
[attach-enode] #36 0
[end-of-instance]
[mk-app] #37 tail #35
[mk-app] #38 len #37
[new-match] 0x9 #6 #5 #35 ; #36
[instance] 0x9 ; 1
[attach-enode] #37 0
[attach-enode] #38 0
[end-of-instance]
[mk-app] #39 tail #37
[mk-app] #40 len #39
[new-match] 0xa #6 #5 #37 ; #38
[instance] 0xa ; 1
[attach-enode] #39 0
[attach-enode] #40 0
[end-of-instance]
[conflict] #2
[pop] 1 1
[push] 0
[mk-app] #41 d
[mk-app] #42 key #41
[attach-enode] #41 0
[attach-enode] #42 0
[mk-app] #43 positive #41
[new-match] 0xb #15 #14 #41 ; #42
[instance] 0xb ; 1
[attach-enode] #43 0
[end-of-instance]
[mk-app] #44 e
[mk-app] #45 key #44
[attach-enode] #44 0
[attach-enode] #45 0
[mk-app] #46 positive #44
[new-match] 0xc #15 #14 #44 ; #45
[instance] 0xc ; 1
[attach-enode] #46 0
[end-of-instance]
[mk-app] #47 node
[mk-app] #48 valid #47
[attach-enode] #47 0
[attach-enode] #48 0
[mk-app] #49 parent #47
[mk-app] #50 valid #49
[new-match] 0xd #11 #10 #47 ; #48
[instance] 0xd ; 1
[attach-enode] #49 0
[attach-enode] #50 0
[end-of-instance]
[mk-app] #51 parent #49
[mk-app] #52 valid #51
[new-match] 0xe #11 #10 #49 ; #50
[instance] 0xe ; 1
[attach-enode] #51 0
[attach-enode] #52 0
[end-of-instance]
[mk-app] #53 parent #51
[mk-app] #54 valid #53
[new-match] 0xf #11 #10 #51 ; #52
[instance] 0xf ; 1
[attach-enode] #53 0
[attach-enode] #54 0
[end-of-instance]
[mk-app] #55 parent #53
[mk-app] #56 valid #55
[new-match] 0x10 #11 #10 #53 ; #54
[instance] 0x10 ; 1
[attach-enode] #55 0
[attach-enode] #56 0
[end-of-instance]
[mk-app] #57 parent #55
[mk-app] #58 valid #57
[new-match] 0x11 #11 #10 #55 ; #56
[instance] 0x11 ; 1
[attach-enode] #57 0
[attach-enode] #58 0
[end-of-instance]
