[tool-version] Z3 4.12.2
[mk-var] #1 0
[mk-app] #2 len #1
[mk-app] #3 tail #1
[mk-app] #4 len #3
[mk-app] #5 pattern #2
[mk-quant] #6 length 1 #5 #4
[mk-app] #7 ht #1
[mk-app] #8 left #1
[mk-app] #9 ht #8
[mk-app] #10 pattern #7
[mk-quant] #11 height 1 #10 #9
[mk-app] #12 app #1
[mk-app] #13 cons #1
[mk-app] #14 app #13
[mk-app] #15 pattern #12
[mk-quant] #16 append 1 #15 #14
[mk-app] #17 pos #1
[mk-quant] #18 len_positive 1 #5 #17
[mk-app] #19 xs
[mk-app] #20 tail #19
[mk-app] #21 len #19
[attach-enode] #19 0
[attach-enode] #21 0
[mk-app] #22 len #20
[new-match] 0x1 #6 #5 #19 ; #21
[instance] 0x1 ; 1
[attach-enode] #20 0
[attach-enode] #22 0
[end-of-instance]
[mk-app] #23 tail #20
[mk-app] #24 len #23
[new-match] 0x2 #6 #5 #20 ; #22
[instance] 0x2 ; 1
[attach-enode] #23 0
[attach-enode] #24 0
[end-of-instance]
[mk-app] #25 tail #23
[mk-app] #26 len #25
[new-match] 0x3 #6 #5 #23 ; #24
[instance] 0x3 ; 1
[attach-enode] #25 0
[attach-enode] #26 0
[end-of-instance]
[mk-app] #27 pos #25
[new-match] 0x4 #18 #5 #25 ; #26
[instance] 0x4 ; 1
[attach-enode] #27 0
[end-of-instance]
[mk-app] #28 tree
[mk-app] #29 left #28
[mk-app] #30 ht #28
[attach-enode] #28 0
[attach-enode] #30 0
[mk-app] #31 ht #29
[new-match] 0x5 #11 #10 #28 ; #30
[instance] 0x5 ; 1
[attach-enode] #29 0
[attach-enode] #31 0
[end-of-instance]
[mk-app] #32 left #29
[mk-app] #33 ht #32
[new-match] 0x6 #11 #10 #29 ; #31
[instance] 0x6 ; 1
[attach-enode] #32 0
[attach-enode] #33 0
[end-of-instance]
[mk-app] #34 left #32
[mk-app] #35 ht #34
[new-match] 0x7 #11 #10 #32 ; #33
[instance] 0x7 ; 1
[attach-enode] #34 0
[attach-enode] #35 0
[end-of-instance]
[mk-app] #36 left #34
[mk-app] #37 ht #36
[new-match] 0x8 #11 #10 #34 ; #35
[instance] 0x8 ; 1
[attach-enode] #36 0
[attach-enode] #37 0
[end-of-instance]
[mk-app] #38 ys
[mk-app] #39 cons #38
[mk-app] #40 app #38
[attach-enode] #38 0
[attach-enode] #40 0
[mk-app] #41 app #39
[new-match] 0x9 #16 #15 #38 ; #40
[instance] 0x9 ; 1
[attach-enode] #39 0
[attach-enode] #41 0
[end-of-instance]
[mk-app] #42 cons #39
[mk-app] #43 app #42
[new-match] 0xa #16 #15 #39 ; #41
[instance] 0xa ; 1
[attach-enode] #42 0
[attach-enode] #43 0
[end-of-instance]
[mk-app] #44 cons #42
[mk-app] #45 app #44
[new-match] 0xb #16 #15 #42 ; #43
[instance] 0xb ; 1
[attach-enode] #44 0
[attach-enode] #45 0
[end-of-instance]
