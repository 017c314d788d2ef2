[tool-version] Z3 4.12.2
[mk-var] #1 0
[mk-app] #2 f #1
[mk-app] #3 next #1
[mk-app] #4 f #3
[mk-app] #5 pattern #2
[mk-quant] #6 A 1 #5 #4
[mk-quant] #7 B 1 #5 #4
[mk-quant] #8 C 1 #5 #4
[mk-quant] #9 D 1 #5 #4
[mk-app] #10 a
[mk-app] #11 b
[mk-app] #12 c #10 #11
[mk-app] #13 f #12
[attach-enode] #10 0
[attach-enode] #11 0
[attach-enode] #12 0
[attach-enode] #13 0
[mk-app] #14 d
[mk-app] #15 s #14
[mk-app] #16 given0 #15
[attach-enode] #14 0
[attach-enode] #15 0
[attach-enode] #16 0
[mk-app] #17 n #12
[mk-app] #18 f #17
[new-match] 0x1 #6 #5 #12 ; #16 #13
[instance] 0x1 ; 1
[attach-enode] #17 0
[attach-enode] #18 0
[end-of-instance]
[mk-app] #19 s #15
[mk-app] #20 given1 #19
[attach-enode] #19 0
[attach-enode] #20 0
[mk-app] #21 n #17
[mk-app] #22 f #21
[new-match] 0x2 #7 #5 #17 ; #20 #18
[instance] 0x2 ; 1
[attach-enode] #21 0
[attach-enode] #22 0
[end-of-instance]
[mk-app] #23 s #19
[mk-app] #24 given2 #23
[attach-enode] #23 0
[attach-enode] #24 0
[mk-app] #25 n #21
[mk-app] #26 f #25
[new-match] 0x3 #8 #5 #21 ; #24 #22
[instance] 0x3 ; 1
[attach-enode] #25 0
[attach-enode] #26 0
[end-of-instance]
[mk-app] #27 s #23
[mk-app] #28 given3 #27
[attach-enode] #27 0
[attach-enode] #28 0
[mk-app] #29 n #25
[mk-app] #30 f #29
[new-match] 0x4 #9 #5 #25 ; #28 #26
[instance] 0x4 ; 1
[attach-enode] #29 0
[attach-enode] #30 0
[end-of-instance]
[mk-app] #31 s #27
[mk-app] #32 given4 #31
[attach-enode] #31 0
[attach-enode] #32 0
[mk-app] #33 n #29
[mk-app] #34 f #33
[new-match] 0x5 #6 #5 #29 ; #32 #30
[instance] 0x5 ; 1
[attach-enode] #33 0
[attach-enode] #34 0
[end-of-instance]
[mk-app] #35 s #31
[mk-app] #36 given5 #35
[attach-enode] #35 0
[attach-enode] #36 0
[mk-app] #37 n #33
[mk-app] #38 f #37
[new-match] 0x6 #7 #5 #33 ; #36 #34
[instance] 0x6 ; 1
[attach-enode] #37 0
[attach-enode] #38 0
[end-of-instance]
[mk-app] #39 s #35
[mk-app] #40 given6 #39
[attach-enode] #39 0
[attach-enode] #40 0
[mk-app] #41 n #37
[mk-app] #42 f #41
[new-match] 0x7 #8 #5 #37 ; #40 #38
[instance] 0x7 ; 1
[attach-enode] #41 0
[attach-enode] #42 0
[end-of-instance]
[mk-app] #43 s #39
[mk-app] #44 given7 #43
[attach-enode] #43 0
[attach-enode] #44 0
[mk-app] #45 n #41
[mk-app] #46 f #45
[new-match] 0x8 #9 #5 #41 ; #44 #42
[instance] 0x8 ; 1
[attach-enode] #45 0
[attach-enode] #46 0
[end-of-instance]
[mk-app] #47 s #43
[mk-app] #48 given8 #47
[attach-enode] #47 0
[attach-enode] #48 0
[mk-app] #49 n #45
[mk-app] #50 f #49
[new-match] 0x9 #6 #5 #45 ; #48 #46
[instance] 0x9 ; 1
[attach-enode] #49 0
[attach-enode] #50 0
[end-of-instance]
[mk-app] #51 s #47
[mk-app] #52 given9 #51
[attach-enode] #51 0
[attach-enode] #52 0
[mk-app] #53 n #49
[mk-app] #54 f #53
[new-match] 0xa #7 #5 #49 ; #52 #50
[instance] 0xa ; 1
[attach-enode] #53 0
[attach-enode] #54 0
[end-of-instance]
[mk-app] #55 s #51
[mk-app] #56 given10 #55
[attach-enode] #55 0
[attach-enode] #56 0
[mk-app] #57 n #53
[mk-app] #58 f #57
[new-match] 0xb #8 #5 #53 ; #56 #54
[instance] 0xb ; 1
[attach-enode] #57 0
[attach-enode] #58 0
[end-of-instance]
[mk-app] #59 s #55
[mk-app] #60 given11 #59
[attach-enode] #59 0
[attach-enode] #60 0
[mk-app] #61 n #57
[mk-app] #62 f #61
[new-match] 0xc #9 #5 #57 ; #60 #58
[instance] 0xc ; 1
[attach-enode] #61 0
[attach-enode] #62 0
[end-of-instance]
