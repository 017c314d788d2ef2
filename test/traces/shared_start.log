[tool-version] Z3 4.12.2
[mk-var] #1 0
[mk-app] #2 f #1
[mk-app] #3 f #2
[mk-app] #4 pattern #2
[mk-quant] #5 A 1 #4 #3
[mk-quant] #6 B 1 #4 #3
[mk-quant] #7 C 1 #4 #3
[mk-app] #8 c
[mk-app] #9 f #8
[attach-enode] #8 0
[attach-enode] #9 0
[mk-app] #10 g #9
[new-match] 0x1 #5 #4 #9 ; #9
[instance] 0x1 ; 1
[attach-enode] #10 0
[end-of-instance]
[push] 0
[mk-app] #11 f #10
[new-match] 0x2 #6 #4 #10 ; #10
[instance] 0x2 ; 1
[attach-enode] #11 0
[end-of-instance]
[mk-app] #12 g #11
[new-match] 0x3 #5 #4 #11 ; #11
[instance] 0x3 ; 1
[attach-enode] #12 0
[end-of-instance]
[mk-app] #13 f #12
[new-match] 0x4 #6 #4 #12 ; #12
[instance] 0x4 ; 1
[attach-enode] #13 0
[end-of-instance]
[mk-app] #14 g #13
[new-match] 0x5 #5 #4 #13 ; #13
[instance] 0x5 ; 1
[attach-enode] #14 0
[end-of-instance]
[mk-app] #15 f #14
[new-match] 0x6 #6 #4 #14 ; #14
[instance] 0x6 ; 1
[attach-enode] #15 0
[end-of-instance]
[mk-app] #16 g #15
[new-match] 0x7 #5 #4 #15 ; #15
[instance] 0x7 ; 1
[attach-enode] #16 0
[end-of-instance]
[mk-app] #17 f #16
[new-match] 0x8 #6 #4 #16 ; #16
[instance] 0x8 ; 1
[attach-enode] #17 0
[end-of-instance]
[mk-app] #18 g #17
[new-match] 0x9 #5 #4 #17 ; #17
[instance] 0x9 ; 1
[attach-enode] #18 0
[end-of-instance]
[mk-app] #19 f #18
[new-match] 0xa #6 #4 #18 ; #18
[instance] 0xa ; 1
[attach-enode] #19 0
[end-of-instance]
[pop] 1 1
[push] 0
[mk-app] #11 f #10
[new-match] 0xb #7 #4 #10 ; #10
[instance] 0xb ; 1
[attach-enode] #11 0
[end-of-instance]
[mk-app] #12 g #11
[new-match] 0xc #5 #4 #11 ; #11
[instance] 0xc ; 1
[attach-enode] #12 0
[end-of-instance]
[mk-app] #13 f #12
[new-match] 0xd #7 #4 #12 ; #12
[instance] 0xd ; 1
[attach-enode] #13 0
[end-of-instance]
[mk-app] #14 g #13
[new-match] 0xe #5 #4 #13 ; #13
[instance] 0xe ; 1
[attach-enode] #14 0
[end-of-instance]
[mk-app] #15 f #14
[new-match] 0xf #7 #4 #14 ; #14
[instance] 0xf ; 1
[attach-enode] #15 0
[end-of-instance]
[mk-app] #16 g #15
[new-match] 0x10 #5 #4 #15 ; #15
[instance] 0x10 ; 1
[attach-enode] #16 0
[end-of-instance]
[mk-app] #17 f #16
[new-match] 0x11 #7 #4 #16 ; #16
[instance] 0x11 ; 1
[attach-enode] #17 0
[end-of-instance]
[mk-app] #18 g #17
[new-match] 0x12 #5 #4 #17 ; #17
[instance] 0x12 ; 1
[attach-enode] #18 0
[end-of-instance]
[mk-app] #19 f #18
[new-match] 0x13 #7 #4 #18 ; #18
[instance] 0x13 ; 1
[attach-enode] #19 0
[end-of-instance]
