[tool-version] Z3 4.12.2
[mk-var] #1 0
[mk-app] #2 f #1
[mk-app] #3 f #2
[mk-app] #4 pattern #2
[mk-quant] #5 side 1 #4 #3
[mk-quant] #6 A 1 #4 #3
[mk-quant] #7 B 1 #4 #3
[mk-quant] #8 C 1 #4 #3
[mk-quant] #9 D 1 #4 #3
[mk-app] #10 c
[mk-app] #11 big #10 #10 #10 #10 #10 #10 #10 #10 #10 #10 #10 #10 #10 #10 #10 #10 #10 #10 #10 #10 #10 #10 #10 #10 #10 #10 #10 #10 #10 #10
[attach-enode] #10 0
[attach-enode] #11 0
[mk-app] #12 f #10
[attach-enode] #12 0
[mk-app] #13 n0
[attach-enode] #13 0
[mk-app] #14 g #11 #13
[mk-app] #15 f #12
[new-match] 0x1 #5 #4 #12 ; #12
[instance] 0x1 ; 1
[attach-enode] #14 0
[end-of-instance]
[new-match] 0x2 #6 #4 #12 ; #12 #14 (#13 #10)
[instance] 0x2 ; 1
[attach-enode] #15 0
[end-of-instance]
[mk-app] #16 n1
[attach-enode] #16 0
[mk-app] #17 g #11 #16
[mk-app] #18 f #15
[new-match] 0x3 #5 #4 #15 ; #15
[instance] 0x3 ; 1
[attach-enode] #17 0
[end-of-instance]
[new-match] 0x4 #7 #4 #15 ; #15 #17 (#16 #10)
[instance] 0x4 ; 1
[attach-enode] #18 0
[end-of-instance]
[mk-app] #19 n2
[attach-enode] #19 0
[mk-app] #20 g #11 #19
[mk-app] #21 f #18
[new-match] 0x5 #5 #4 #18 ; #18
[instance] 0x5 ; 1
[attach-enode] #20 0
[end-of-instance]
[new-match] 0x6 #8 #4 #18 ; #18 #20 (#19 #10)
[instance] 0x6 ; 1
[attach-enode] #21 0
[end-of-instance]
[mk-app] #22 n3
[attach-enode] #22 0
[mk-app] #23 g #11 #22
[mk-app] #24 f #21
[new-match] 0x7 #5 #4 #21 ; #21
[instance] 0x7 ; 1
[attach-enode] #23 0
[end-of-instance]
[new-match] 0x8 #9 #4 #21 ; #21 #23 (#22 #10)
[instance] 0x8 ; 1
[attach-enode] #24 0
[end-of-instance]
[mk-app] #25 n4
[attach-enode] #25 0
[mk-app] #26 g #11 #25
[mk-app] #27 f #24
[new-match] 0x9 #5 #4 #24 ; #24
[instance] 0x9 ; 1
[attach-enode] #26 0
[end-of-instance]
[new-match] 0xa #6 #4 #24 ; #24 #26 (#25 #10)
[instance] 0xa ; 1
[attach-enode] #27 0
[end-of-instance]
[mk-app] #28 n5
[attach-enode] #28 0
[mk-app] #29 g #11 #28
[mk-app] #30 f #27
[new-match] 0xb #5 #4 #27 ; #27
[instance] 0xb ; 1
[attach-enode] #29 0
[end-of-instance]
[new-match] 0xc #7 #4 #27 ; #27 #29 (#28 #10)
[instance] 0xc ; 1
[attach-enode] #30 0
[end-of-instance]
[mk-app] #31 n6
[attach-enode] #31 0
[mk-app] #32 g #11 #31
[mk-app] #33 f #30
[new-match] 0xd #5 #4 #30 ; #30
[instance] 0xd ; 1
[attach-enode] #32 0
[end-of-instance]
[new-match] 0xe #8 #4 #30 ; #30 #32 (#31 #10)
[instance] 0xe ; 1
[attach-enode] #33 0
[end-of-instance]
[mk-app] #34 n7
[attach-enode] #34 0
[mk-app] #35 g #11 #34
[mk-app] #36 f #33
[new-match] 0xf #5 #4 #33 ; #33
[instance] 0xf ; 1
[attach-enode] #35 0
[end-of-instance]
[new-match] 0x10 #9 #4 #33 ; #33 #35 (#34 #10)
[instance] 0x10 ; 1
[attach-enode] #36 0
[end-of-instance]
[mk-app] #37 n8
[attach-enode] #37 0
[mk-app] #38 g #11 #37
[mk-app] #39 f #36
[new-match] 0x11 #5 #4 #36 ; #36
[instance] 0x11 ; 1
[attach-enode] #38 0
[end-of-instance]
[new-match] 0x12 #6 #4 #36 ; #36 #38 (#37 #10)
[instance] 0x12 ; 1
[attach-enode] #39 0
[end-of-instance]
[mk-app] #40 n9
[attach-enode] #40 0
[mk-app] #41 g #11 #40
[mk-app] #42 f #39
[new-match] 0x13 #5 #4 #39 ; #39
[instance] 0x13 ; 1
[attach-enode] #41 0
[end-of-instance]
[new-match] 0x14 #7 #4 #39 ; #39 #41 (#40 #10)
[instance] 0x14 ; 1
[attach-enode] #42 0
[end-of-instance]
[mk-app] #43 n10
[attach-enode] #43 0
[mk-app] #44 g #11 #43
[mk-app] #45 f #42
[new-match] 0x15 #5 #4 #42 ; #42
[instance] 0x15 ; 1
[attach-enode] #44 0
[end-of-instance]
[new-match] 0x16 #8 #4 #42 ; #42 #44 (#43 #10)
[instance] 0x16 ; 1
[attach-enode] #45 0
[end-of-instance]
[mk-app] #46 n11
[attach-enode] #46 0
[mk-app] #47 g #11 #46
[mk-app] #48 f #45
[new-match] 0x17 #5 #4 #45 ; #45
[instance] 0x17 ; 1
[attach-enode] #47 0
[end-of-instance]
[new-match] 0x18 #9 #4 #45 ; #45 #47 (#46 #10)
[instance] 0x18 ; 1
[attach-enode] #48 0
[end-of-instance]
[mk-app] #49 n12
[attach-enode] #49 0
[mk-app] #50 g #11 #49
[mk-app] #51 f #48
[new-match] 0x19 #5 #4 #48 ; #48
[instance] 0x19 ; 1
[attach-enode] #50 0
[end-of-instance]
[new-match] 0x1a #6 #4 #48 ; #48 #50 (#49 #10)
[instance] 0x1a ; 1
[attach-enode] #51 0
[end-of-instance]
[mk-app] #52 n13
[attach-enode] #52 0
[mk-app] #53 g #11 #52
[mk-app] #54 f #51
[new-match] 0x1b #5 #4 #51 ; #51
[instance] 0x1b ; 1
[attach-enode] #53 0
[end-of-instance]
[new-match] 0x1c #7 #4 #51 ; #51 #53 (#52 #10)
[instance] 0x1c ; 1
[attach-enode] #54 0
[end-of-instance]
[mk-app] #55 n14
[attach-enode] #55 0
[mk-app] #56 g #11 #55
[mk-app] #57 f #54
[new-match] 0x1d #5 #4 #54 ; #54
[instance] 0x1d ; 1
[attach-enode] #56 0
[end-of-instance]
[new-match] 0x1e #8 #4 #54 ; #54 #56 (#55 #10)
[instance] 0x1e ; 1
[attach-enode] #57 0
[end-of-instance]
[mk-app] #58 n15
[attach-enode] #58 0
[mk-app] #59 g #11 #58
[mk-app] #60 f #57
[new-match] 0x1f #5 #4 #57 ; #57
[instance] 0x1f ; 1
[attach-enode] #59 0
[end-of-instance]
[new-match] 0x20 #9 #4 #57 ; #57 #59 (#58 #10)
[instance] 0x20 ; 1
[attach-enode] #60 0
[end-of-instance]
[mk-app] #61 n16
[attach-enode] #61 0
[mk-app] #62 g #11 #61
[mk-app] #63 f #60
[new-match] 0x21 #5 #4 #60 ; #60
[instance] 0x21 ; 1
[attach-enode] #62 0
[end-of-instance]
[new-match] 0x22 #6 #4 #60 ; #60 #62 (#61 #10)
[instance] 0x22 ; 1
[attach-enode] #63 0
[end-of-instance]
[mk-app] #64 n17
[attach-enode] #64 0
[mk-app] #65 g #11 #64
[mk-app] #66 f #63
[new-match] 0x23 #5 #4 #63 ; #63
[instance] 0x23 ; 1
[attach-enode] #65 0
[end-of-instance]
[new-match] 0x24 #7 #4 #63 ; #63 #65 (#64 #10)
[instance] 0x24 ; 1
[attach-enode] #66 0
[end-of-instance]
[mk-app] #67 n18
[attach-enode] #67 0
[mk-app] #68 g #11 #67
[mk-app] #69 f #66
[new-match] 0x25 #5 #4 #66 ; #66
[instance] 0x25 ; 1
[attach-enode] #68 0
[end-of-instance]
[new-match] 0x26 #8 #4 #66 ; #66 #68 (#67 #10)
[instance] 0x26 ; 1
[attach-enode] #69 0
[end-of-instance]
[mk-app] #70 n19
[attach-enode] #70 0
[mk-app] #71 g #11 #70
[mk-app] #72 f #69
[new-match] 0x27 #5 #4 #69 ; #69
[instance] 0x27 ; 1
[attach-enode] #71 0
[end-of-instance]
[new-match] 0x28 #9 #4 #69 ; #69 #71 (#70 #10)
[instance] 0x28 ; 1
[attach-enode] #72 0
[end-of-instance]
