[tool-version] Z3 4.12.2
[mk-app] #1 true
[mk-var] #2 0
[mk-app] #3 x
[attach-enode] #3 0
[mk-var] #4 1
[mk-app] #5 H
[mk-app] #6 valid #2
[mk-app] #7 good #4 #2
[mk-app] #8 next #2
[mk-app] #9 repr #8
[mk-app] #10 pattern #6 #7
[mk-quant] #11 valid_next 2 #10 #9
[mk-app] #12 repr #2
[mk-app] #13 pattern #12
[mk-quant] #14 repr_valid 1 #13 #6
[mk-app] #15 heap1 #5
[mk-app] #16 good #15 #2
[mk-app] #17 pattern #6
[mk-quant] #18 frame1 1 #17 #16
[mk-app] #19 heap2 #5
[mk-app] #20 good #19 #2
[mk-quant] #21 frame2 1 #17 #20
[mk-app] #22 heap3 #5
[mk-app] #23 good #22 #2
[mk-quant] #24 frame3 1 #17 #23
[mk-app] #25 heap4 #5
[mk-app] #26 good #25 #2
[mk-quant] #27 frame4 1 #17 #26
[mk-app] #28 heap5 #5
[mk-app] #29 good #28 #2
[mk-quant] #30 frame5 1 #17 #29
[mk-app] #31 valid #3
[attach-enode] #31 0
[mk-app] #32 good #15 #3
[new-match] 0x1 #18 #17 #3 ; #31
[instance] 0x1 ; 1
[attach-enode] #5 0
[attach-enode] #15 0
[attach-enode] #32 0
[end-of-instance]
[mk-app] #33 next #3
[mk-app] #34 repr #33
[new-match] 0x2 #11 #10 #3 #15 ; #31 #32
[instance] 0x2 ; 1
[attach-enode] #33 0
[attach-enode] #34 0
[end-of-instance]
[mk-app] #35 valid #33
[new-match] 0x3 #14 #13 #33 ; #34
[instance] 0x3 ; 1
[attach-enode] #35 0
[end-of-instance]
[mk-app] #36 good #19 #33
[new-match] 0x4 #21 #17 #33 ; #35
[instance] 0x4 ; 1
[attach-enode] #19 0
[attach-enode] #36 0
[end-of-instance]
[mk-app] #37 next #33
[mk-app] #38 repr #37
[new-match] 0x5 #11 #10 #33 #19 ; #35 #36
[instance] 0x5 ; 1
[attach-enode] #37 0
[attach-enode] #38 0
[end-of-instance]
[mk-app] #39 valid #37
[new-match] 0x6 #14 #13 #37 ; #38
[instance] 0x6 ; 1
[attach-enode] #39 0
[end-of-instance]
[mk-app] #40 good #22 #37
[new-match] 0x7 #24 #17 #37 ; #39
[instance] 0x7 ; 1
[attach-enode] #22 0
[attach-enode] #40 0
[end-of-instance]
[mk-app] #41 next #37
[mk-app] #42 repr #41
[new-match] 0x8 #11 #10 #37 #22 ; #39 #40
[instance] 0x8 ; 1
[attach-enode] #41 0
[attach-enode] #42 0
[end-of-instance]
[mk-app] #43 valid #41
[new-match] 0x9 #14 #13 #41 ; #42
[instance] 0x9 ; 1
[attach-enode] #43 0
[end-of-instance]
[mk-app] #44 good #25 #41
[new-match] 0xa #27 #17 #41 ; #43
[instance] 0xa ; 1
[attach-enode] #25 0
[attach-enode] #44 0
[end-of-instance]
[mk-app] #45 next #41
[mk-app] #46 repr #45
[new-match] 0xb #11 #10 #41 #25 ; #43 #44
[instance] 0xb ; 1
[attach-enode] #45 0
[attach-enode] #46 0
[end-of-instance]
[mk-app] #47 valid #45
[new-match] 0xc #14 #13 #45 ; #46
[instance] 0xc ; 1
[attach-enode] #47 0
[end-of-instance]
[mk-app] #48 good #28 #45
[new-match] 0xd #30 #17 #45 ; #47
[instance] 0xd ; 1
[attach-enode] #28 0
[attach-enode] #48 0
[end-of-instance]
[mk-app] #49 next #45
[mk-app] #50 repr #49
[new-match] 0xe #11 #10 #45 #28 ; #47 #48
[instance] 0xe ; 1
[attach-enode] #49 0
[attach-enode] #50 0
[end-of-instance]
[mk-app] #51 valid #49
[new-match] 0xf #14 #13 #49 ; #50
[instance] 0xf ; 1
[attach-enode] #51 0
[end-of-instance]
