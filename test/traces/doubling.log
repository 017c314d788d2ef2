[tool-version] Z3 4.12.2
[mk-var] #1 0
[mk-app] #2 f #1 #1
[mk-app] #3 f #2 #2
[mk-app] #4 pattern #2
[mk-quant] #5 double 1 #4 #3
[mk-app] #6 c
[mk-app] #7 f #6 #6
[attach-enode] #6 0
[attach-enode] #7 0
[mk-app] #8 f #7 #7
[new-match] 0x1 #5 #4 #6 ; #7
[instance] 0x1 ; 1
[attach-enode] #8 0
[end-of-instance]
[mk-app] #9 f #8 #8
[new-match] 0x2 #5 #4 #7 ; #8
[instance] 0x2 ; 1
[attach-enode] #9 0
[end-of-instance]
[mk-app] #10 f #9 #9
[new-match] 0x3 #5 #4 #8 ; #9
[instance] 0x3 ; 1
[attach-enode] #10 0
[end-of-instance]
[mk-app] #11 f #10 #10
[new-match] 0x4 #5 #4 #9 ; #10
[instance] 0x4 ; 1
[attach-enode] #11 0
[end-of-instance]
[mk-app] #12 f #11 #11
[new-match] 0x5 #5 #4 #10 ; #11
[instance] 0x5 ; 1
[attach-enode] #12 0
[end-of-instance]
[mk-app] #13 f #12 #12
[new-match] 0x6 #5 #4 #11 ; #12
[instance] 0x6 ; 1
[attach-enode] #13 0
[end-of-instance]
[mk-app] #14 f #13 #13
[new-match] 0x7 #5 #4 #12 ; #13
[instance] 0x7 ; 1
[attach-enode] #14 0
[end-of-instance]
[mk-app] #15 f #14 #14
[new-match] 0x8 #5 #4 #13 ; #14
[instance] 0x8 ; 1
[attach-enode] #15 0
[end-of-instance]
[mk-app] #16 f #15 #15
[new-match] 0x9 #5 #4 #14 ; #15
[instance] 0x9 ; 1
[attach-enode] #16 0
[end-of-instance]
[mk-app] #17 f #16 #16
[new-match] 0xa #5 #4 #15 ; #16
[instance] 0xa ; 1
[attach-enode] #17 0
[end-of-instance]
[mk-app] #18 f #17 #17
[new-match] 0xb #5 #4 #16 ; #17
[instance] 0xb ; 1
[attach-enode] #18 0
[end-of-instance]
[mk-app] #19 f #18 #18
[new-match] 0xc #5 #4 #17 ; #18
[instance] 0xc ; 1
[attach-enode] #19 0
[end-of-instance]
[mk-app] #20 f #19 #19
[new-match] 0xd #5 #4 #18 ; #19
[instance] 0xd ; 1
[attach-enode] #20 0
[end-of-instance]
[mk-app] #21 f #20 #20
[new-match] 0xe #5 #4 #19 ; #20
[instance] 0xe ; 1
[attach-enode] #21 0
[end-of-instance]
[mk-app] #22 f #21 #21
[new-match] 0xf #5 #4 #20 ; #21
[instance] 0xf ; 1
[attach-enode] #22 0
[end-of-instance]
[mk-app] #23 f #22 #22
[new-match] 0x10 #5 #4 #21 ; #22
[instance] 0x10 ; 1
[attach-enode] #23 0
[end-of-instance]
[mk-app] #24 f #23 #23
[new-match] 0x11 #5 #4 #22 ; #23
[instance] 0x11 ; 1
[attach-enode] #24 0
[end-of-instance]
[mk-app] #25 f #24 #24
[new-match] 0x12 #5 #4 #23 ; #24
[instance] 0x12 ; 1
[attach-enode] #25 0
[end-of-instance]
[mk-app] #26 f #25 #25
[new-match] 0x13 #5 #4 #24 ; #25
[instance] 0x13 ; 1
[attach-enode] #26 0
[end-of-instance]
[mk-app] #27 f #26 #26
[new-match] 0x14 #5 #4 #25 ; #26
[instance] 0x14 ; 1
[attach-enode] #27 0
[end-of-instance]
[mk-app] #28 f #27 #27
[new-match] 0x15 #5 #4 #26 ; #27
[instance] 0x15 ; 1
[attach-enode] #28 0
[end-of-instance]
[mk-app] #29 f #28 #28
[new-match] 0x16 #5 #4 #27 ; #28
[instance] 0x16 ; 1
[attach-enode] #29 0
[end-of-instance]
[mk-app] #30 f #29 #29
[new-match] 0x17 #5 #4 #28 ; #29
[instance] 0x17 ; 1
[attach-enode] #30 0
[end-of-instance]
[mk-app] #31 f #30 #30
[new-match] 0x18 #5 #4 #29 ; #30
[instance] 0x18 ; 1
[attach-enode] #31 0
[end-of-instance]
[mk-app] #32 f #31 #31
[new-match] 0x19 #5 #4 #30 ; #31
[instance] 0x19 ; 1
[attach-enode] #32 0
[end-of-instance]
[mk-app] #33 f #32 #32
[new-match] 0x1a #5 #4 #31 ; #32
[instance] 0x1a ; 1
[attach-enode] #33 0
[end-of-instance]
[mk-app] #34 f #33 #33
[new-match] 0x1b #5 #4 #32 ; #33
[instance] 0x1b ; 1
[attach-enode] #34 0
[end-of-instance]
[mk-app] #35 f #34 #34
[new-match] 0x1c #5 #4 #33 ; #34
[instance] 0x1c ; 1
[attach-enode] #35 0
[end-of-instance]
[mk-app] #36 f #35 #35
[new-match] 0x1d #5 #4 #34 ; #35
[instance] 0x1d ; 1
[attach-enode] #36 0
[end-of-instance]
[mk-app] #37 f #36 #36
[new-match] 0x1e #5 #4 #35 ; #36
[instance] 0x1e ; 1
[attach-enode] #37 0
[end-of-instance]
[mk-app] #38 f #37 #37
[new-match] 0x1f #5 #4 #36 ; #37
[instance] 0x1f ; 1
[attach-enode] #38 0
[end-of-instance]
[mk-app] #39 f #38 #38
[new-match] 0x20 #5 #4 #37 ; #38
[instance] 0x20 ; 1
[attach-enode] #39 0
[end-of-instance]
[mk-app] #40 f #39 #39
[new-match] 0x21 #5 #4 #38 ; #39
[instance] 0x21 ; 1
[attach-enode] #40 0
[end-of-instance]
[mk-app] #41 f #40 #40
[new-match] 0x22 #5 #4 #39 ; #40
[instance] 0x22 ; 1
[attach-enode] #41 0
[end-of-instance]
[mk-app] #42 f #41 #41
[new-match] 0x23 #5 #4 #40 ; #41
[instance] 0x23 ; 1
[attach-enode] #42 0
[end-of-instance]
[mk-app] #43 f #42 #42
[new-match] 0x24 #5 #4 #41 ; #42
[instance] 0x24 ; 1
[attach-enode] #43 0
[end-of-instance]
[mk-app] #44 f #43 #43
[new-match] 0x25 #5 #4 #42 ; #43
[instance] 0x25 ; 1
[attach-enode] #44 0
[end-of-instance]
[mk-app] #45 f #44 #44
[new-match] 0x26 #5 #4 #43 ; #44
[instance] 0x26 ; 1
[attach-enode] #45 0
[end-of-instance]
[mk-app] #46 f #45 #45
[new-match] 0x27 #5 #4 #44 ; #45
[instance] 0x27 ; 1
[attach-enode] #46 0
[end-of-instance]
[mk-app] #47 f #46 #46
[new-match] 0x28 #5 #4 #45 ; #46
[instance] 0x28 ; 1
[attach-enode] #47 0
[end-of-instance]
[mk-app] #48 f #47 #47
[new-match] 0x29 #5 #4 #46 ; #47
[instance] 0x29 ; 1
[attach-enode] #48 0
[end-of-instance]
[mk-app] #49 f #48 #48
[new-match] 0x2a #5 #4 #47 ; #48
[instance] 0x2a ; 1
[attach-enode] #49 0
[end-of-instance]
[mk-app] #50 f #49 #49
[new-match] 0x2b #5 #4 #48 ; #49
[instance] 0x2b ; 1
[attach-enode] #50 0
[end-of-instance]
[mk-app] #51 f #50 #50
[new-match] 0x2c #5 #4 #49 ; #50
[instance] 0x2c ; 1
[attach-enode] #51 0
[end-of-instance]
[mk-app] #52 f #51 #51
[new-match] 0x2d #5 #4 #50 ; #51
[instance] 0x2d ; 1
[attach-enode] #52 0
[end-of-instance]
[mk-app] #53 f #52 #52
[new-match] 0x2e #5 #4 #51 ; #52
[instance] 0x2e ; 1
[attach-enode] #53 0
[end-of-instance]
[mk-app] #54 f #53 #53
[new-match] 0x2f #5 #4 #52 ; #53
[instance] 0x2f ; 1
[attach-enode] #54 0
[end-of-instance]
[mk-app] #55 f #54 #54
[new-match] 0x30 #5 #4 #53 ; #54
[instance] 0x30 ; 1
[attach-enode] #55 0
[end-of-instance]
[mk-app] #56 f #55 #55
[new-match] 0x31 #5 #4 #54 ; #55
[instance] 0x31 ; 1
[attach-enode] #56 0
[end-of-instance]
[mk-app] #57 f #56 #56
[new-match] 0x32 #5 #4 #55 ; #56
[instance] 0x32 ; 1
[attach-enode] #57 0
[end-of-instance]
[mk-app] #58 f #57 #57
[new-match] 0x33 #5 #4 #56 ; #57
[instance] 0x33 ; 1
[attach-enode] #58 0
[end-of-instance]
[mk-app] #59 f #58 #58
[new-match] 0x34 #5 #4 #57 ; #58
[instance] 0x34 ; 1
[attach-enode] #59 0
[end-of-instance]
[mk-app] #60 f #59 #59
[new-match] 0x35 #5 #4 #58 ; #59
[instance] 0x35 ; 1
[attach-enode] #60 0
[end-of-instance]
[mk-app] #61 f #60 #60
[new-match] 0x36 #5 #4 #59 ; #60
[instance] 0x36 ; 1
[attach-enode] #61 0
[end-of-instance]
[mk-app] #62 f #61 #61
[new-match] 0x37 #5 #4 #60 ; #61
[instance] 0x37 ; 1
[attach-enode] #62 0
[end-of-instance]
[mk-app] #63 f #62 #62
[new-match] 0x38 #5 #4 #61 ; #62
[instance] 0x38 ; 1
[attach-enode] #63 0
[end-of-instance]
[mk-app] #64 f #63 #63
[new-match] 0x39 #5 #4 #62 ; #63
[instance] 0x39 ; 1
[attach-enode] #64 0
[end-of-instance]
[mk-app] #65 f #64 #64
[new-match] 0x3a #5 #4 #63 ; #64
[instance] 0x3a ; 1
[attach-enode] #65 0
[end-of-instance]
[mk-app] #66 f #65 #65
[new-match] 0x3b #5 #4 #64 ; #65
[instance] 0x3b ; 1
[attach-enode] #66 0
[end-of-instance]
[mk-app] #67 f #66 #66
[new-match] 0x3c #5 #4 #65 ; #66
[instance] 0x3c ; 1
[attach-enode] #67 0
[end-of-instance]
[mk-app] #68 f #67 #67
[new-match] 0x3d #5 #4 #66 ; #67
[instance] 0x3d ; 1
[attach-enode] #68 0
[end-of-instance]
[mk-app] #69 f #68 #68
[new-match] 0x3e #5 #4 #67 ; #68
[instance] 0x3e ; 1
[attach-enode] #69 0
[end-of-instance]
