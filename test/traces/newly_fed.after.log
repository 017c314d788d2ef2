[tool-version] Z3 4.12.2
[mk-var] #1 0
[mk-var] #2 1
[mk-var] #3 2
[mk-app] #4 le #3 #2
[mk-app] #5 le #2 #1
[mk-app] #6 le #3 #1
[mk-app] #7 pattern #4 #5
[mk-quant] #8 trans 3 #7 #6
[mk-app] #9 adjacent #2 #1
[mk-app] #10 pattern #9
[mk-quant] #11 sorted 2 #10 #5
[mk-app] #12 c0
[mk-app] #13 c1
[mk-app] #14 c2
[mk-app] #15 c3
[mk-app] #16 c4
[mk-app] #17 c5
[mk-app] #18 le #12 #13
[attach-enode] #12 0
[attach-enode] #13 0
[attach-enode] #18 0
[mk-app] #19 le #13 #14
[attach-enode] #14 0
[attach-enode] #19 0
[mk-app] #20 le #12 #14
[new-match] 0x1 #8 #7 #12 #13 #14 ; #18 #19
[instance] 0x1 ; 1
[attach-enode] #20 0
[end-of-instance]
[mk-app] #21 adjacent #14 #15
[attach-enode] #15 0
[attach-enode] #21 0
[mk-app] #22 le #14 #15
[new-match] 0x2 #11 #10 #14 #15 ; #21
[instance] 0x2 ; 1
[attach-enode] #22 0
[end-of-instance]
[mk-app] #23 adjacent #15 #16
[attach-enode] #16 0
[attach-enode] #23 0
[mk-app] #24 le #15 #16
[new-match] 0x3 #11 #10 #15 #16 ; #23
[instance] 0x3 ; 1
[attach-enode] #24 0
[end-of-instance]
[mk-app] #25 adjacent #16 #17
[attach-enode] #17 0
[attach-enode] #25 0
[mk-app] #26 le #16 #17
[new-match] 0x4 #11 #10 #16 #17 ; #25
[instance] 0x4 ; 1
[attach-enode] #26 0
[end-of-instance]
[mk-app] #27 le #12 #15
[new-match] 0x5 #8 #7 #12 #14 #15 ; #20 #22
[instance] 0x5 ; 1
[attach-enode] #27 0
[end-of-instance]
[mk-app] #28 le #12 #16
[new-match] 0x6 #8 #7 #12 #15 #16 ; #27 #24
[instance] 0x6 ; 1
[attach-enode] #28 0
[end-of-instance]
[mk-app] #29 le #12 #17
[new-match] 0x7 #8 #7 #12 #16 #17 ; #28 #26
[instance] 0x7 ; 1
[attach-enode] #29 0
[end-of-instance]
[mk-app] #30 le #13 #15
[new-match] 0x8 #8 #7 #13 #14 #15 ; #19 #22
[instance] 0x8 ; 1
[attach-enode] #30 0
[end-of-instance]
[mk-app] #31 le #13 #16
[new-match] 0x9 #8 #7 #13 #15 #16 ; #30 #24
[instance] 0x9 ; 1
[attach-enode] #31 0
[end-of-instance]
[mk-app] #32 le #13 #17
[new-match] 0xa #8 #7 #13 #16 #17 ; #31 #26
[instance] 0xa ; 1
[attach-enode] #32 0
[end-of-instance]
[mk-app] #33 le #14 #16
[new-match] 0xb #8 #7 #14 #15 #16 ; #22 #24
[instance] 0xb ; 1
[attach-enode] #33 0
[end-of-instance]
[mk-app] #34 le #14 #17
[new-match] 0xc #8 #7 #14 #16 #17 ; #33 #26
[instance] 0xc ; 1
[attach-enode] #34 0
[end-of-instance]
[mk-app] #35 le #15 #17
[new-match] 0xd #8 #7 #15 #16 #17 ; #24 #26
[instance] 0xd ; 1
[attach-enode] #35 0
[end-of-instance]
