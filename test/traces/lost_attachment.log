[tool-version] Z3 4.12.2
[mk-var] #1 0
[mk-app] #2 f #1
[mk-app] #3 f #2
[mk-app] #4 pattern #2
[mk-quant] #5 A 1 #4 #3
[mk-app] #6 c
[mk-app] #7 f #6
[attach-enode] #6 0
[attach-enode] #7 0
[push] 0
[mk-app] #8 f #7
[new-match] 0x1 #5 #4 #7 ; #7
[instance] 0x1 ; 1
[attach-enode] #8 0
[end-of-instance]
[mk-app] #9 f #8
[new-match] 0x2 #5 #4 #8 ; #8
[instance] 0x2 ; 1
[attach-enode] #9 0
[end-of-instance]
[mk-app] #10 f #9
[new-match] 0x3 #5 #4 #9 ; #9
[instance] 0x3 ; 1
[attach-enode] #10 0
[end-of-instance]
[mk-app] #11 f #10
[new-match] 0x4 #5 #4 #10 ; #10
[instance] 0x4 ; 1
[attach-enode] #11 0
[end-of-instance]
[pop] 1 1
[push] 0
[new-match] 0x5 #5 #4 #7 ; #7
[instance] 0x5 ; 1
[attach-enode] #8 0
[end-of-instance]
[new-match] 0x6 #5 #4 #8 ; #8
[instance] 0x6 ; 1
[attach-enode] #9 0
[end-of-instance]
[new-match] 0x7 #5 #4 #9 ; #9
[instance] 0x7 ; 1
[attach-enode] #10 0
[end-of-instance]
[new-match] 0x8 #5 #4 #10 ; #10
[instance] 0x8 ; 1
[end-of-instance]
[mk-app] #12 f #11
[new-match] 0x9 #5 #4 #11 ; #11
[instance] 0x9 ; 1
[attach-enode] #12 0
[end-of-instance]
[mk-app] #13 f #12
[new-match] 0xa #5 #4 #12 ; #12
[instance] 0xa ; 1
[attach-enode] #13 0
[end-of-instance]
[mk-app] #14 f #13
[new-match] 0xb #5 #4 #13 ; #13
[instance] 0xb ; 1
[attach-enode] #14 0
[end-of-instance]
[mk-app] #15 f #14
[new-match] 0xc #5 #4 #14 ; #14
[instance] 0xc ; 1
[attach-enode] #15 0
[end-of-instance]
