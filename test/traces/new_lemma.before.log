[tool-version] Z3 4.12.2
[mk-var] #1 0
[mk-app] #2 good #1
[mk-app] #3 store #1
[mk-app] #4 good #3
[mk-app] #5 pattern #2
[mk-quant] #6 k!12 1 #5 #4
[mk-app] #7 valid #1
[mk-app] #8 parent #1
[mk-app] #9 depth #8
[mk-app] #10 pattern #7
[mk-quant] #11 valid_parent 1 #10 #9
[mk-app] #12 depth #1
[mk-app] #13 pattern #12
[mk-quant] #14 depth_valid 1 #13 #7
[mk-app] #15 heap
[mk-app] #16 store #15
[mk-app] #17 good #15
[attach-enode] #15 0
[attach-enode] #17 0
[mk-app] #18 good #16
[new-match] 0x1 #6 #5 #15 ; #17
[instance] 0x1 ; 1
[attach-enode] #16 0
[attach-enode] #18 0
[end-of-instance]
[mk-app] #19 store #16
[mk-app] #20 good #19
[new-match] 0x2 #6 #5 #16 ; #18
[instance] 0x2 ; 1
[attach-enode] #19 0
[attach-enode] #20 0
[end-of-instance]
[mk-app] #21 store #19
[mk-app] #22 good #21
[new-match] 0x3 #6 #5 #19 ; #20
[instance] 0x3 ; 1
[attach-enode] #21 0
[attach-enode] #22 0
[end-of-instance]
[mk-app] #23 store #21
[mk-app] #24 good #23
[new-match] 0x4 #6 #5 #21 ; #22
[instance] 0x4 ; 1
[attach-enode] #23 0
[attach-enode] #24 0
[end-of-instance]
[mk-app] #25 store #23
[mk-app] #26 good #25
[new-match] 0x5 #6 #5 #23 ; #24
[instance] 0x5 ; 1
[attach-enode] #25 0
[attach-enode] #26 0
[end-of-instance]
[mk-app] #27 store #25
[mk-app] #28 good #27
[new-match] 0x6 #6 #5 #25 ; #26
[instance] 0x6 ; 1
[attach-enode] #27 0
[attach-enode] #28 0
[end-of-instance]
[mk-app] #29 store #27
[mk-app] #30 good #29
[new-match] 0x7 #6 #5 #27 ; #28
[instance] 0x7 ; 1
[attach-enode] #29 0
[attach-enode] #30 0
[end-of-instance]
[mk-app] #31 store #29
[mk-app] #32 good #31
[new-match] 0x8 #6 #5 #29 ; #30
[instance] 0x8 ; 1
[attach-enode] #31 0
[attach-enode] #32 0
[end-of-instance]
[mk-app] #33 store #31
[mk-app] #34 good #33
[new-match] 0x9 #6 #5 #31 ; #32
[instance] 0x9 ; 1
[attach-enode] #33 0
[attach-enode] #34 0
[end-of-instance]
[mk-app] #35 store #33
[mk-app] #36 good #35
[new-match] 0xa #6 #5 #33 ; #34
[instance] 0xa ; 1
[attach-enode] #35 0
[attach-enode] #36 0
[end-of-instance]
[mk-app] #37 store #35
[mk-app] #38 good #37
[new-match] 0xb #6 #5 #35 ; #36
[instance] 0xb ; 1
[attach-enode] #37 0
[attach-enode] #38 0
[end-of-instance]
[mk-app] #39 store #37
[mk-app] #40 good #39
[new-match] 0xc #6 #5 #37 ; #38
[instance] 0xc ; 1
[attach-enode] #39 0
[attach-enode] #40 0
[end-of-instance]
[mk-app] #41 node
[mk-app] #42 parent #41
[mk-app] #43 valid #41
[attach-enode] #41 0
[attach-enode] #43 0
[mk-app] #44 depth #42
[new-match] 0xd #11 #10 #41 ; #43
[instance] 0xd ; 1
[attach-enode] #42 0
[attach-enode] #44 0
[end-of-instance]
[mk-app] #45 valid #42
[new-match] 0xe #14 #13 #42 ; #44
[instance] 0xe ; 1
[attach-enode] #45 0
[end-of-instance]
