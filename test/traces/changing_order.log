[tool-version] Z3 4.12.2
[mk-var] #1 0
[mk-app] #2 f #1
[mk-app] #3 f #2
[mk-app] #4 pattern #2
[mk-quant] #5 side 1 #4 #3
[mk-quant] #6 A 1 #4 #3
[mk-quant] #7 B 1 #4 #3
[mk-quant] #8 C 1 #4 #3
[mk-quant] #9 D 1 #4 #3
[mk-app] #10 c
[mk-app] #11 big #10 #10 #10 #10 #10 #10 #10 #10 #10 #10 #10 #10 #10 #10 #10 #10 #10 #10 #10 #10 #10 #10 #10 #10 #10 #10 #10 #10 #10 #10
[attach-enode] #10 0
[attach-enode] #11 0
[mk-app] #12 f #10 #10
[attach-enode] #12 0
[mk-app] #13 n0
[mk-app] #14 f #11 #13
[mk-app] #15 f #10 #13
[new-match] 0x1 #5 #4 #12 ; #12
[instance] 0x1 ; 1
[attach-enode] #13 0
[attach-enode] #14 0
[end-of-instance]
[new-match] 0x2 #6 #4 #12 ; #12 #14
[instance] 0x2 ; 1
[attach-enode] #15 0
[end-of-instance]
[mk-app] #16 n1
[mk-app] #17 f #11 #16
[mk-app] #18 f #10 #16
[new-match] 0x3 #5 #4 #15 ; #15
[instance] 0x3 ; 1
[attach-enode] #16 0
[attach-enode] #17 0
[end-of-instance]
[new-match] 0x4 #7 #4 #15 ; #15 #17
[instance] 0x4 ; 1
[attach-enode] #18 0
[end-of-instance]
[mk-app] #19 n2
[mk-app] #20 f #11 #19
[mk-app] #21 f #10 #19
[new-match] 0x5 #5 #4 #18 ; #18
[instance] 0x5 ; 1
[attach-enode] #19 0
[attach-enode] #20 0
[end-of-instance]
[new-match] 0x6 #8 #4 #18 ; #18 #20
[instance] 0x6 ; 1
[attach-enode] #21 0
[end-of-instance]
[mk-app] #22 n3
[mk-app] #23 f #11 #22
[mk-app] #24 s #10
[mk-app] #25 f #24 #22
[new-match] 0x7 #5 #4 #21 ; #21
[instance] 0x7 ; 1
[attach-enode] #22 0
[attach-enode] #23 0
[end-of-instance]
[new-match] 0x8 #9 #4 #21 ; #21 #23
[instance] 0x8 ; 1
[attach-enode] #24 0
[attach-enode] #25 0
[end-of-instance]
[mk-app] #26 n4
[mk-app] #27 f #11 #26
[mk-app] #28 f #24 #26
[new-match] 0x9 #5 #4 #25 ; #25
[instance] 0x9 ; 1
[attach-enode] #26 0
[attach-enode] #27 0
[end-of-instance]
[new-match] 0xa #6 #4 #25 ; #27 #25
[instance] 0xa ; 1
[attach-enode] #28 0
[end-of-instance]
[mk-app] #29 n5
[mk-app] #30 f #11 #29
[mk-app] #31 f #24 #29
[new-match] 0xb #5 #4 #28 ; #28
[instance] 0xb ; 1
[attach-enode] #29 0
[attach-enode] #30 0
[end-of-instance]
[new-match] 0xc #7 #4 #28 ; #30 #28
[instance] 0xc ; 1
[attach-enode] #31 0
[end-of-instance]
[mk-app] #32 n6
[mk-app] #33 f #11 #32
[mk-app] #34 f #24 #32
[new-match] 0xd #5 #4 #31 ; #31
[instance] 0xd ; 1
[attach-enode] #32 0
[attach-enode] #33 0
[end-of-instance]
[new-match] 0xe #8 #4 #31 ; #33 #31
[instance] 0xe ; 1
[attach-enode] #34 0
[end-of-instance]
[mk-app] #35 n7
[mk-app] #36 f #11 #35
[mk-app] #37 s #24
[mk-app] #38 f #37 #35
[new-match] 0xf #5 #4 #34 ; #34
[instance] 0xf ; 1
[attach-enode] #35 0
[attach-enode] #36 0
[end-of-instance]
[new-match] 0x10 #9 #4 #34 ; #36 #34
[instance] 0x10 ; 1
[attach-enode] #37 0
[attach-enode] #38 0
[end-of-instance]
[mk-app] #39 n8
[mk-app] #40 f #11 #39
[mk-app] #41 f #37 #39
[new-match] 0x11 #5 #4 #38 ; #38
[instance] 0x11 ; 1
[attach-enode] #39 0
[attach-enode] #40 0
[end-of-instance]
[new-match] 0x12 #6 #4 #38 ; #38 #40
[instance] 0x12 ; 1
[attach-enode] #41 0
[end-of-instance]
[mk-app] #42 n9
[mk-app] #43 f #11 #42
[mk-app] #44 f #37 #42
[new-match] 0x13 #5 #4 #41 ; #41
[instance] 0x13 ; 1
[attach-enode] #42 0
[attach-enode] #43 0
[end-of-instance]
[new-match] 0x14 #7 #4 #41 ; #41 #43
[instance] 0x14 ; 1
[attach-enode] #44 0
[end-of-instance]
[mk-app] #45 n10
[mk-app] #46 f #11 #45
[mk-app] #47 f #37 #45
[new-match] 0x15 #5 #4 #44 ; #44
[instance] 0x15 ; 1
[attach-enode] #45 0
[attach-enode] #46 0
[end-of-instance]
[new-match] 0x16 #8 #4 #44 ; #44 #46
[instance] 0x16 ; 1
[attach-enode] #47 0
[end-of-instance]
[mk-app] #48 n11
[mk-app] #49 f #11 #48
[mk-app] #50 s #37
[mk-app] #51 f #50 #48
[new-match] 0x17 #5 #4 #47 ; #47
[instance] 0x17 ; 1
[attach-enode] #48 0
[attach-enode] #49 0
[end-of-instance]
[new-match] 0x18 #9 #4 #47 ; #47 #49
[instance] 0x18 ; 1
[attach-enode] #50 0
[attach-enode] #51 0
[end-of-instance]
[mk-app] #52 n12
[mk-app] #53 f #11 #52
[mk-app] #54 f #50 #52
[new-match] 0x19 #5 #4 #51 ; #51
[instance] 0x19 ; 1
[attach-enode] #52 0
[attach-enode] #53 0
[end-of-instance]
[new-match] 0x1a #6 #4 #51 ; #53 #51
[instance] 0x1a ; 1
[attach-enode] #54 0
[end-of-instance]
[mk-app] #55 n13
[mk-app] #56 f #11 #55
[mk-app] #57 f #50 #55
[new-match] 0x1b #5 #4 #54 ; #54
[instance] 0x1b ; 1
[attach-enode] #55 0
[attach-enode] #56 0
[end-of-instance]
[new-match] 0x1c #7 #4 #54 ; #56 #54
[instance] 0x1c ; 1
[attach-enode] #57 0
[end-of-instance]
[mk-app] #58 n14
[mk-app] #59 f #11 #58
[mk-app] #60 f #50 #58
[new-match] 0x1d #5 #4 #57 ; #57
[instance] 0x1d ; 1
[attach-enode] #58 0
[attach-enode] #59 0
[end-of-instance]
[new-match] 0x1e #8 #4 #57 ; #59 #57
[instance] 0x1e ; 1
[attach-enode] #60 0
[end-of-instance]
[mk-app] #61 n15
[mk-app] #62 f #11 #61
[mk-app] #63 s #50
[mk-app] #64 f #63 #61
[new-match] 0x1f #5 #4 #60 ; #60
[instance] 0x1f ; 1
[attach-enode] #61 0
[attach-enode] #62 0
[end-of-instance]
[new-match] 0x20 #9 #4 #60 ; #62 #60
[instance] 0x20 ; 1
[attach-enode] #63 0
[attach-enode] #64 0
[end-of-instance]
[mk-app] #65 n16
[mk-app] #66 f #11 #65
[mk-app] #67 f #63 #65
[new-match] 0x21 #5 #4 #64 ; #64
[instance] 0x21 ; 1
[attach-enode] #65 0
[attach-enode] #66 0
[end-of-instance]
[new-match] 0x22 #6 #4 #64 ; #64 #66
[instance] 0x22 ; 1
[attach-enode] #67 0
[end-of-instance]
[mk-app] #68 n17
[mk-app] #69 f #11 #68
[mk-app] #70 f #63 #68
[new-match] 0x23 #5 #4 #67 ; #67
[instance] 0x23 ; 1
[attach-enode] #68 0
[attach-enode] #69 0
[end-of-instance]
[new-match] 0x24 #7 #4 #67 ; #67 #69
[instance] 0x24 ; 1
[attach-enode] #70 0
[end-of-instance]
[mk-app] #71 n18
[mk-app] #72 f #11 #71
[mk-app] #73 f #63 #71
[new-match] 0x25 #5 #4 #70 ; #70
[instance] 0x25 ; 1
[attach-enode] #71 0
[attach-enode] #72 0
[end-of-instance]
[new-match] 0x26 #8 #4 #70 ; #70 #72
[instance] 0x26 ; 1
[attach-enode] #73 0
[end-of-instance]
[mk-app] #74 n19
[mk-app] #75 f #11 #74
[mk-app] #76 s #63
[mk-app] #77 f #76 #74
[new-match] 0x27 #5 #4 #73 ; #73
[instance] 0x27 ; 1
[attach-enode] #74 0
[attach-enode] #75 0
[end-of-instance]
[new-match] 0x28 #9 #4 #73 ; #73 #75
[instance] 0x28 ; 1
[attach-enode] #76 0
[attach-enode] #77 0
[end-of-instance]
