[tool-version] Z3 4.12.2
[mk-app] #1 true
[mk-var] #2 0
[mk-app] #3 x
[attach-enode] #3 0
[mk-var] #4 1
[mk-app] #5 left #2
[mk-app] #6 right #4
[mk-app] #7 left #4
[mk-app] #8 pattern #5 #6
[mk-quant] #9 swap 2 #8 #7
[mk-app] #10 c0
[mk-app] #11 next #10
[mk-app] #12 next #11
[mk-app] #13 left #10
[attach-enode] #10 0
[attach-enode] #13 0
[mk-app] #14 right #12
[attach-enode] #11 0
[attach-enode] #12 0
[attach-enode] #14 0
[mk-app] #15 c1
[mk-app] #16 next #15
[mk-app] #17 next #16
[mk-app] #18 left #17
[mk-app] #19 right #15
[new-match] 0x1 #9 #8 #10 #12 ; #13 #14
[instance] 0x1 ; 1
[attach-enode] #15 0
[attach-enode] #16 0
[attach-enode] #17 0
[attach-enode] #18 0
[attach-enode] #19 0
[end-of-instance]
[mk-app] #20 c2
[mk-app] #21 next #20
[mk-app] #22 next #21
[mk-app] #23 left #20
[mk-app] #24 right #22
[new-match] 0x2 #9 #8 #17 #15 ; #18 #19
[instance] 0x2 ; 1
[attach-enode] #20 0
[attach-enode] #23 0
[attach-enode] #21 0
[attach-enode] #22 0
[attach-enode] #24 0
[end-of-instance]
[mk-app] #25 c3
[mk-app] #26 next #25
[mk-app] #27 next #26
[mk-app] #28 left #27
[mk-app] #29 right #25
[new-match] 0x3 #9 #8 #20 #22 ; #23 #24
[instance] 0x3 ; 1
[attach-enode] #25 0
[attach-enode] #26 0
[attach-enode] #27 0
[attach-enode] #28 0
[attach-enode] #29 0
[end-of-instance]
[mk-app] #30 c4
[mk-app] #31 next #30
[mk-app] #32 next #31
[mk-app] #33 left #30
[mk-app] #34 right #32
[new-match] 0x4 #9 #8 #27 #25 ; #28 #29
[instance] 0x4 ; 1
[attach-enode] #30 0
[attach-enode] #33 0
[attach-enode] #31 0
[attach-enode] #32 0
[attach-enode] #34 0
[end-of-instance]
[mk-app] #35 c5
[mk-app] #36 next #35
[mk-app] #37 next #36
[mk-app] #38 left #37
[mk-app] #39 right #35
[new-match] 0x5 #9 #8 #30 #32 ; #33 #34
[instance] 0x5 ; 1
[attach-enode] #35 0
[attach-enode] #36 0
[attach-enode] #37 0
[attach-enode] #38 0
[attach-enode] #39 0
[end-of-instance]
[mk-app] #40 c6
[mk-app] #41 next #40
[mk-app] #42 next #41
[mk-app] #43 left #40
[mk-app] #44 right #42
[new-match] 0x6 #9 #8 #37 #35 ; #38 #39
[instance] 0x6 ; 1
[attach-enode] #40 0
[attach-enode] #43 0
[attach-enode] #41 0
[attach-enode] #42 0
[attach-enode] #44 0
[end-of-instance]
[mk-app] #45 c7
[mk-app] #46 next #45
[mk-app] #47 next #46
[mk-app] #48 left #47
[mk-app] #49 right #45
[new-match] 0x7 #9 #8 #40 #42 ; #43 #44
[instance] 0x7 ; 1
[attach-enode] #45 0
[attach-enode] #46 0
[attach-enode] #47 0
[attach-enode] #48 0
[attach-enode] #49 0
[end-of-instance]
[mk-app] #50 c8
[mk-app] #51 next #50
[mk-app] #52 next #51
[mk-app] #53 left #50
[mk-app] #54 right #52
[new-match] 0x8 #9 #8 #47 #45 ; #48 #49
[instance] 0x8 ; 1
[attach-enode] #50 0
[attach-enode] #53 0
[attach-enode] #51 0
[attach-enode] #52 0
[attach-enode] #54 0
[end-of-instance]
