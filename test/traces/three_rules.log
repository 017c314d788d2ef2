[tool-version] Z3 4.12.2
[mk-app] #1 true
[mk-var] #2 0
[mk-app] #3 x
[attach-enode] #3 0
[mk-var] #4 1
[mk-app] #5 H
[mk-app] #6 valid #2
[mk-app] #7 good #4 #2
[mk-app] #8 next #2
[mk-app] #9 repr #8
[mk-app] #10 pattern #6 #7
[mk-quant] #11 valid_next 2 #10 #9
[mk-app] #12 repr #2
[mk-app] #13 owner #2
[mk-app] #14 pattern #12
[mk-quant] #15 repr_owner 1 #14 #13
[mk-app] #16 pattern #13
[mk-quant] #17 owner_valid 1 #16 #6
[mk-app] #18 heap1 #5
[mk-app] #19 good #18 #2
[mk-app] #20 pattern #6
[mk-quant] #21 frame1 1 #20 #19
[mk-app] #22 heap2 #5
[mk-app] #23 good #22 #2
[mk-quant] #24 frame2 1 #20 #23
[mk-app] #25 heap3 #5
[mk-app] #26 good #25 #2
[mk-quant] #27 frame3 1 #20 #26
[mk-app] #28 heap4 #5
[mk-app] #29 good #28 #2
[mk-quant] #30 frame4 1 #20 #29
[mk-app] #31 heap5 #5
[mk-app] #32 good #31 #2
[mk-quant] #33 frame5 1 #20 #32
[mk-app] #34 valid #3
[attach-enode] #34 0
[mk-app] #35 good #18 #3
[new-match] 0x1 #21 #20 #3 ; #34
[instance] 0x1 ; 1
[attach-enode] #5 0
[attach-enode] #18 0
[attach-enode] #35 0
[end-of-instance]
[mk-app] #36 next #3
[mk-app] #37 repr #36
[new-match] 0x2 #11 #10 #3 #18 ; #34 #35
[instance] 0x2 ; 1
[attach-enode] #36 0
[attach-enode] #37 0
[end-of-instance]
[mk-app] #38 owner #36
[new-match] 0x3 #15 #14 #36 ; #37
[instance] 0x3 ; 1
[attach-enode] #38 0
[end-of-instance]
[mk-app] #39 valid #36
[new-match] 0x4 #17 #16 #36 ; #38
[instance] 0x4 ; 1
[attach-enode] #39 0
[end-of-instance]
[mk-app] #40 good #22 #36
[new-match] 0x5 #24 #20 #36 ; #39
[instance] 0x5 ; 1
[attach-enode] #22 0
[attach-enode] #40 0
[end-of-instance]
[mk-app] #41 next #36
[mk-app] #42 repr #41
[new-match] 0x6 #11 #10 #36 #22 ; #39 #40
[instance] 0x6 ; 1
[attach-enode] #41 0
[attach-enode] #42 0
[end-of-instance]
[mk-app] #43 owner #41
[new-match] 0x7 #15 #14 #41 ; #42
[instance] 0x7 ; 1
[attach-enode] #43 0
[end-of-instance]
[mk-app] #44 valid #41
[new-match] 0x8 #17 #16 #41 ; #43
[instance] 0x8 ; 1
[attach-enode] #44 0
[end-of-instance]
[mk-app] #45 good #25 #41
[new-match] 0x9 #27 #20 #41 ; #44
[instance] 0x9 ; 1
[attach-enode] #25 0
[attach-enode] #45 0
[end-of-instance]
[mk-app] #46 next #41
[mk-app] #47 repr #46
[new-match] 0xa #11 #10 #41 #25 ; #44 #45
[instance] 0xa ; 1
[attach-enode] #46 0
[attach-enode] #47 0
[end-of-instance]
[mk-app] #48 owner #46
[new-match] 0xb #15 #14 #46 ; #47
[instance] 0xb ; 1
[attach-enode] #48 0
[end-of-instance]
[mk-app] #49 valid #46
[new-match] 0xc #17 #16 #46 ; #48
[instance] 0xc ; 1
[attach-enode] #49 0
[end-of-instance]
[mk-app] #50 good #28 #46
[new-match] 0xd #30 #20 #46 ; #49
[instance] 0xd ; 1
[attach-enode] #28 0
[attach-enode] #50 0
[end-of-instance]
[mk-app] #51 next #46
[mk-app] #52 repr #51
[new-match] 0xe #11 #10 #46 #28 ; #49 #50
[instance] 0xe ; 1
[attach-enode] #51 0
[attach-enode] #52 0
[end-of-instance]
[mk-app] #53 owner #51
[new-match] 0xf #15 #14 #51 ; #52
[instance] 0xf ; 1
[attach-enode] #53 0
[end-of-instance]
[mk-app] #54 valid #51
[new-match] 0x10 #17 #16 #51 ; #53
[instance] 0x10 ; 1
[attach-enode] #54 0
[end-of-instance]
[mk-app] #55 good #31 #51
[new-match] 0x11 #33 #20 #51 ; #54
[instance] 0x11 ; 1
[attach-enode] #31 0
[attach-enode] #55 0
[end-of-instance]
[mk-app] #56 next #51
[mk-app] #57 repr #56
[new-match] 0x12 #11 #10 #51 #31 ; #54 #55
[instance] 0x12 ; 1
[attach-enode] #56 0
[attach-enode] #57 0
[end-of-instance]
[mk-app] #58 owner #56
[new-match] 0x13 #15 #14 #56 ; #57
[instance] 0x13 ; 1
[attach-enode] #58 0
[end-of-instance]
[mk-app] #59 valid #56
[new-match] 0x14 #17 #16 #56 ; #58
[instance] 0x14 ; 1
[attach-enode] #59 0
[end-of-instance]
