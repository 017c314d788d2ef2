[tool-version] Z3 4.12.2
[mk-var] #1 0
[mk-app] #2 good #1
[mk-app] #3 store #1
[mk-app] #4 good #3
[mk-app] #5 pattern #2
[mk-quant] #6 k!14 1 #5 #4
[mk-app] #7 valid #1
[mk-app] #8 parent #1
[mk-app] #9 depth #8
[mk-app] #10 pattern #7
[mk-quant] #11 valid_parent 1 #10 #9
[mk-app] #12 depth #1
[mk-app] #13 pattern #12
[mk-quant] #14 depth_valid 1 #13 #7
[mk-app] #15 root #1
[mk-app] #16 pattern #15
[mk-quant] #17 root_valid 1 #16 #7
[mk-app] #18 heap
[mk-app] #19 store #18
[mk-app] #20 good #18
[attach-enode] #18 0
[attach-enode] #20 0
[mk-app] #21 good #19
[new-match] 0x1 #6 #5 #18 ; #20
[instance] 0x1 ; 1
[attach-enode] #19 0
[attach-enode] #21 0
[end-of-instance]
[mk-app] #22 store #19
[mk-app] #23 good #22
[new-match] 0x2 #6 #5 #19 ; #21
[instance] 0x2 ; 1
[attach-enode] #22 0
[attach-enode] #23 0
[end-of-instance]
[mk-app] #24 store #22
[mk-app] #25 good #24
[new-match] 0x3 #6 #5 #22 ; #23
[instance] 0x3 ; 1
[attach-enode] #24 0
[attach-enode] #25 0
[end-of-instance]
[mk-app] #26 store #24
[mk-app] #27 good #26
[new-match] 0x4 #6 #5 #24 ; #25
[instance] 0x4 ; 1
[attach-enode] #26 0
[attach-enode] #27 0
[end-of-instance]
[mk-app] #28 store #26
[mk-app] #29 good #28
[new-match] 0x5 #6 #5 #26 ; #27
[instance] 0x5 ; 1
[attach-enode] #28 0
[attach-enode] #29 0
[end-of-instance]
[mk-app] #30 store #28
[mk-app] #31 good #30
[new-match] 0x6 #6 #5 #28 ; #29
[instance] 0x6 ; 1
[attach-enode] #30 0
[attach-enode] #31 0
[end-of-instance]
[mk-app] #32 store #30
[mk-app] #33 good #32
[new-match] 0x7 #6 #5 #30 ; #31
[instance] 0x7 ; 1
[attach-enode] #32 0
[attach-enode] #33 0
[end-of-instance]
[mk-app] #34 store #32
[mk-app] #35 good #34
[new-match] 0x8 #6 #5 #32 ; #33
[instance] 0x8 ; 1
[attach-enode] #34 0
[attach-enode] #35 0
[end-of-instance]
[mk-app] #36 store #34
[mk-app] #37 good #36
[new-match] 0x9 #6 #5 #34 ; #35
[instance] 0x9 ; 1
[attach-enode] #36 0
[attach-enode] #37 0
[end-of-instance]
[mk-app] #38 store #36
[mk-app] #39 good #38
[new-match] 0xa #6 #5 #36 ; #37
[instance] 0xa ; 1
[attach-enode] #38 0
[attach-enode] #39 0
[end-of-instance]
[mk-app] #40 store #38
[mk-app] #41 good #40
[new-match] 0xb #6 #5 #38 ; #39
[instance] 0xb ; 1
[attach-enode] #40 0
[attach-enode] #41 0
[end-of-instance]
[mk-app] #42 store #40
[mk-app] #43 good #42
[new-match] 0xc #6 #5 #40 ; #41
[instance] 0xc ; 1
[attach-enode] #42 0
[attach-enode] #43 0
[end-of-instance]
[mk-app] #44 node
[mk-app] #45 root #44
[attach-enode] #44 0
[attach-enode] #45 0
[mk-app] #46 valid #44
[new-match] 0xd #17 #16 #44 ; #45
[instance] 0xd ; 1
[attach-enode] #46 0
[end-of-instance]
[mk-app] #47 parent #44
[mk-app] #48 depth #47
[new-match] 0xe #11 #10 #44 ; #46
[instance] 0xe ; 1
[attach-enode] #47 0
[attach-enode] #48 0
[end-of-instance]
[mk-app] #49 valid #47
[new-match] 0xf #14 #13 #47 ; #48
[instance] 0xf ; 1
[attach-enode] #49 0
[end-of-instance]
[mk-app] #50 parent #47
[mk-app] #51 depth #50
[new-match] 0x10 #11 #10 #47 ; #49
[instance] 0x10 ; 1
[attach-enode] #50 0
[attach-enode] #51 0
[end-of-instance]
[mk-app] #52 valid #50
[new-match] 0x11 #14 #13 #50 ; #51
[instance] 0x11 ; 1
[attach-enode] #52 0
[end-of-instance]
[mk-app] #53 parent #50
[mk-app] #54 depth #53
[new-match] 0x12 #11 #10 #50 ; #52
[instance] 0x12 ; 1
[attach-enode] #53 0
[attach-enode] #54 0
[end-of-instance]
[mk-app] #55 valid #53
[new-match] 0x13 #14 #13 #53 ; #54
[instance] 0x13 ; 1
[attach-enode] #55 0
[end-of-instance]
[mk-app] #56 parent #53
[mk-app] #57 depth #56
[new-match] 0x14 #11 #10 #53 ; #55
[instance] 0x14 ; 1
[attach-enode] #56 0
[attach-enode] #57 0
[end-of-instance]
[mk-app] #58 valid #56
[new-match] 0x15 #14 #13 #56 ; #57
[instance] 0x15 ; 1
[attach-enode] #58 0
[end-of-instance]
[mk-app] #59 parent #56
[mk-app] #60 depth #59
[new-match] 0x16 #11 #10 #56 ; #58
[instance] 0x16 ; 1
[attach-enode] #59 0
[attach-enode] #60 0
[end-of-instance]
[mk-app] #61 valid #59
[new-match] 0x17 #14 #13 #59 ; #60
[instance] 0x17 ; 1
[attach-enode] #61 0
[end-of-instance]
