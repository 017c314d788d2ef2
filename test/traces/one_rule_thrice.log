[tool-version] Z3 4.12.2
[mk-var] #1 0
[mk-app] #2 f #1
[mk-app] #3 f #2
[mk-app] #4 pattern #2
[mk-quant] #5 side 1 #4 #3
[mk-quant] #6 A 1 #4 #3
[mk-quant] #7 B 1 #4 #3
[mk-app] #8 c
[mk-app] #9 big #8 #8 #8 #8 #8 #8 #8 #8 #8 #8 #8 #8 #8 #8 #8 #8 #8 #8 #8 #8 #8 #8 #8 #8 #8 #8 #8 #8 #8 #8
[attach-enode] #8 0
[attach-enode] #9 0
[mk-app] #10 f #8 #8
[attach-enode] #10 0
[mk-app] #11 n0
[mk-app] #12 f #9 #11
[mk-app] #13 f #8 #11
[new-match] 0x1 #5 #4 #10 ; #10
[instance] 0x1 ; 1
[attach-enode] #11 0
[attach-enode] #12 0
[end-of-instance]
[new-match] 0x2 #6 #4 #10 ; #10 #12
[instance] 0x2 ; 1
[attach-enode] #13 0
[end-of-instance]
[mk-app] #14 n1
[mk-app] #15 f #9 #14
[mk-app] #16 f #8 #14
[new-match] 0x3 #5 #4 #13 ; #13
[instance] 0x3 ; 1
[attach-enode] #14 0
[attach-enode] #15 0
[end-of-instance]
[new-match] 0x4 #6 #4 #13 ; #13 #15
[instance] 0x4 ; 1
[attach-enode] #16 0
[end-of-instance]
[mk-app] #17 n2
[mk-app] #18 f #9 #17
[mk-app] #19 f #8 #17
[new-match] 0x5 #5 #4 #16 ; #16
[instance] 0x5 ; 1
[attach-enode] #17 0
[attach-enode] #18 0
[end-of-instance]
[new-match] 0x6 #6 #4 #16 ; #16 #18
[instance] 0x6 ; 1
[attach-enode] #19 0
[end-of-instance]
[mk-app] #20 n3
[mk-app] #21 f #9 #20
[mk-app] #22 s #8
[mk-app] #23 f #22 #20
[new-match] 0x7 #5 #4 #19 ; #19
[instance] 0x7 ; 1
[attach-enode] #20 0
[attach-enode] #21 0
[end-of-instance]
[new-match] 0x8 #7 #4 #19 ; #19 #21
[instance] 0x8 ; 1
[attach-enode] #22 0
[attach-enode] #23 0
[end-of-instance]
[mk-app] #24 n4
[mk-app] #25 f #9 #24
[mk-app] #26 f #22 #24
[new-match] 0x9 #5 #4 #23 ; #23
[instance] 0x9 ; 1
[attach-enode] #24 0
[attach-enode] #25 0
[end-of-instance]
[new-match] 0xa #6 #4 #23 ; #23 #25
[instance] 0xa ; 1
[attach-enode] #26 0
[end-of-instance]
[mk-app] #27 n5
[mk-app] #28 f #9 #27
[mk-app] #29 f #22 #27
[new-match] 0xb #5 #4 #26 ; #26
[instance] 0xb ; 1
[attach-enode] #27 0
[attach-enode] #28 0
[end-of-instance]
[new-match] 0xc #6 #4 #26 ; #26 #28
[instance] 0xc ; 1
[attach-enode] #29 0
[end-of-instance]
[mk-app] #30 n6
[mk-app] #31 f #9 #30
[mk-app] #32 f #22 #30
[new-match] 0xd #5 #4 #29 ; #29
[instance] 0xd ; 1
[attach-enode] #30 0
[attach-enode] #31 0
[end-of-instance]
[new-match] 0xe #6 #4 #29 ; #29 #31
[instance] 0xe ; 1
[attach-enode] #32 0
[end-of-instance]
[mk-app] #33 n7
[mk-app] #34 f #9 #33
[mk-app] #35 s #22
[mk-app] #36 f #35 #33
[new-match] 0xf #5 #4 #32 ; #32
[instance] 0xf ; 1
[attach-enode] #33 0
[attach-enode] #34 0
[end-of-instance]
[new-match] 0x10 #7 #4 #32 ; #32 #34
[instance] 0x10 ; 1
[attach-enode] #35 0
[attach-enode] #36 0
[end-of-instance]
[mk-app] #37 n8
[mk-app] #38 f #9 #37
[mk-app] #39 f #35 #37
[new-match] 0x11 #5 #4 #36 ; #36
[instance] 0x11 ; 1
[attach-enode] #37 0
[attach-enode] #38 0
[end-of-instance]
[new-match] 0x12 #6 #4 #36 ; #36 #38
[instance] 0x12 ; 1
[attach-enode] #39 0
[end-of-instance]
[mk-app] #40 n9
[mk-app] #41 f #9 #40
[mk-app] #42 f #35 #40
[new-match] 0x13 #5 #4 #39 ; #39
[instance] 0x13 ; 1
[attach-enode] #40 0
[attach-enode] #41 0
[end-of-instance]
[new-match] 0x14 #6 #4 #39 ; #39 #41
[instance] 0x14 ; 1
[attach-enode] #42 0
[end-of-instance]
[mk-app] #43 n10
[mk-app] #44 f #9 #43
[mk-app] #45 f #35 #43
[new-match] 0x15 #5 #4 #42 ; #42
[instance] 0x15 ; 1
[attach-enode] #43 0
[attach-enode] #44 0
[end-of-instance]
[new-match] 0x16 #6 #4 #42 ; #42 #44
[instance] 0x16 ; 1
[attach-enode] #45 0
[end-of-instance]
[mk-app] #46 n11
[mk-app] #47 f #9 #46
[mk-app] #48 s #35
[mk-app] #49 f #48 #46
[new-match] 0x17 #5 #4 #45 ; #45
[instance] 0x17 ; 1
[attach-enode] #46 0
[attach-enode] #47 0
[end-of-instance]
[new-match] 0x18 #7 #4 #45 ; #45 #47
[instance] 0x18 ; 1
[attach-enode] #48 0
[attach-enode] #49 0
[end-of-instance]
[mk-app] #50 n12
[mk-app] #51 f #9 #50
[mk-app] #52 f #48 #50
[new-match] 0x19 #5 #4 #49 ; #49
[instance] 0x19 ; 1
[attach-enode] #50 0
[attach-enode] #51 0
[end-of-instance]
[new-match] 0x1a #6 #4 #49 ; #49 #51
[instance] 0x1a ; 1
[attach-enode] #52 0
[end-of-instance]
[mk-app] #53 n13
[mk-app] #54 f #9 #53
[mk-app] #55 f #48 #53
[new-match] 0x1b #5 #4 #52 ; #52
[instance] 0x1b ; 1
[attach-enode] #53 0
[attach-enode] #54 0
[end-of-instance]
[new-match] 0x1c #6 #4 #52 ; #52 #54
[instance] 0x1c ; 1
[attach-enode] #55 0
[end-of-instance]
[mk-app] #56 n14
[mk-app] #57 f #9 #56
[mk-app] #58 f #48 #56
[new-match] 0x1d #5 #4 #55 ; #55
[instance] 0x1d ; 1
[attach-enode] #56 0
[attach-enode] #57 0
[end-of-instance]
[new-match] 0x1e #6 #4 #55 ; #55 #57
[instance] 0x1e ; 1
[attach-enode] #58 0
[end-of-instance]
[mk-app] #59 n15
[mk-app] #60 f #9 #59
[mk-app] #61 s #48
[mk-app] #62 f #61 #59
[new-match] 0x1f #5 #4 #58 ; #58
[instance] 0x1f ; 1
[attach-enode] #59 0
[attach-enode] #60 0
[end-of-instance]
[new-match] 0x20 #7 #4 #58 ; #58 #60
[instance] 0x20 ; 1
[attach-enode] #61 0
[attach-enode] #62 0
[end-of-instance]
[mk-app] #63 n16
[mk-app] #64 f #9 #63
[mk-app] #65 f #61 #63
[new-match] 0x21 #5 #4 #62 ; #62
[instance] 0x21 ; 1
[attach-enode] #63 0
[attach-enode] #64 0
[end-of-instance]
[new-match] 0x22 #6 #4 #62 ; #62 #64
[instance] 0x22 ; 1
[attach-enode] #65 0
[end-of-instance]
[mk-app] #66 n17
[mk-app] #67 f #9 #66
[mk-app] #68 f #61 #66
[new-match] 0x23 #5 #4 #65 ; #65
[instance] 0x23 ; 1
[attach-enode] #66 0
[attach-enode] #67 0
[end-of-instance]
[new-match] 0x24 #6 #4 #65 ; #65 #67
[instance] 0x24 ; 1
[attach-enode] #68 0
[end-of-instance]
[mk-app] #69 n18
[mk-app] #70 f #9 #69
[mk-app] #71 f #61 #69
[new-match] 0x25 #5 #4 #68 ; #68
[instance] 0x25 ; 1
[attach-enode] #69 0
[attach-enode] #70 0
[end-of-instance]
[new-match] 0x26 #6 #4 #68 ; #68 #70
[instance] 0x26 ; 1
[attach-enode] #71 0
[end-of-instance]
[mk-app] #72 n19
[mk-app] #73 f #9 #72
[mk-app] #74 s #61
[mk-app] #75 f #74 #72
[new-match] 0x27 #5 #4 #71 ; #71
[instance] 0x27 ; 1
[attach-enode] #72 0
[attach-enode] #73 0
[end-of-instance]
[new-match] 0x28 #7 #4 #71 ; #71 #73
[instance] 0x28 ; 1
[attach-enode] #74 0
[attach-enode] #75 0
[end-of-instance]
