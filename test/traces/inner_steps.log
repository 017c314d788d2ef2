[tool-version] Z3 4.12.2
[mk-var] #1 0
[mk-app] #2 f #1
[mk-app] #3 f #2
[mk-app] #4 pattern #2
[mk-quant] #5 A 1 #4 #3
[mk-app] #6 p #1
[mk-app] #7 q #1
[mk-app] #8 pattern #6
[mk-quant] #9 B 1 #8 #7
[mk-app] #10 c
[mk-app] #11 f #10
[attach-enode] #10 0
[attach-enode] #11 0
[mk-app] #12 d
[attach-enode] #12 0
[mk-app] #13 f #11
[new-match] 0x1 #5 #4 #11 ; #11
[instance] 0x1 ; 1
[inst-discovered] theory-solving 0x2 arith#
[instance] 0x2
[attach-enode] #13 0
[end-of-instance]
[end-of-instance]
[mk-app] #14 f #13
[new-match] 0x3 #5 #4 #13 ; #13
[instance] 0x3 ; 1
[inst-discovered] theory-solving 0x4 arith# ; #12
[instance] 0x4
[attach-enode] #14 0
[end-of-instance]
[end-of-instance]
[mk-app] #15 f #14
[new-match] 0x5 #5 #4 #14 ; #14
[instance] 0x5 ; 1
[inst-discovered] theory-solving 0x6 arith#
[instance] 0x6
[attach-enode] #15 0
[end-of-instance]
[end-of-instance]
[mk-app] #16 f #15
[new-match] 0x7 #5 #4 #15 ; #15
[instance] 0x7 ; 1
[inst-discovered] theory-solving 0x8 arith# ; #12
[instance] 0x8
[attach-enode] #16 0
[end-of-instance]
[end-of-instance]
[mk-app] #17 f #16
[new-match] 0x9 #5 #4 #16 ; #16
[instance] 0x9 ; 1
[inst-discovered] theory-solving 0xa arith#
[instance] 0xa
[attach-enode] #17 0
[end-of-instance]
[end-of-instance]
[mk-app] #18 f #17
[new-match] 0xb #5 #4 #17 ; #17
[instance] 0xb ; 1
[inst-discovered] theory-solving 0xc arith# ; #12
[instance] 0xc
[attach-enode] #18 0
[end-of-instance]
[end-of-instance]
[mk-app] #19 p #10
[attach-enode] #19 0
[mk-app] #20 q #19
[mk-app] #21 p #20
[new-match] 0xd #9 #8 #19 ; #19
[instance] 0xd ; 1
[attach-enode] #20 0
[inst-discovered] theory-solving 0xe arith# ; #20
[instance] 0xe
[attach-enode] #21 0
[end-of-instance]
[end-of-instance]
[mk-app] #22 q #21
[mk-app] #23 p #22
[new-match] 0xf #9 #8 #21 ; #21
[instance] 0xf ; 1
[attach-enode] #22 0
[inst-discovered] theory-solving 0x10 arith# ; #22
[instance] 0x10
[attach-enode] #23 0
[end-of-instance]
[end-of-instance]
[mk-app] #24 q #23
[mk-app] #25 p #24
[new-match] 0x11 #9 #8 #23 ; #23
[instance] 0x11 ; 1
[attach-enode] #24 0
[inst-discovered] theory-solving 0x12 arith# ; #24
[instance] 0x12
[attach-enode] #25 0
[end-of-instance]
[end-of-instance]
[mk-app] #26 q #25
[mk-app] #27 p #26
[new-match] 0x13 #9 #8 #25 ; #25
[instance] 0x13 ; 1
[attach-enode] #26 0
[inst-discovered] theory-solving 0x14 arith# ; #26
[instance] 0x14
[attach-enode] #27 0
[end-of-instance]
[end-of-instance]
[mk-app] #28 q #27
[mk-app] #29 p #28
[new-match] 0x15 #9 #8 #27 ; #27
[instance] 0x15 ; 1
[attach-enode] #28 0
[inst-discovered] theory-solving 0x16 arith# ; #28
[instance] 0x16
[attach-enode] #29 0
[end-of-instance]
[end-of-instance]
