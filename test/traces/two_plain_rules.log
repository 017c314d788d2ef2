[tool-version] Z3 4.12.2
[mk-var] #1 0
[mk-app] #2 key #1
[mk-app] #3 positive #1
[mk-app] #4 pattern #2
[mk-quant] #5 key_positive 1 #4 #3
[mk-app] #6 size #1
[mk-app] #7 bounded #1
[mk-app] #8 pattern #6
[mk-quant] #9 size_bounded 1 #8 #7
[mk-app] #10 a
[mk-app] #11 key #10
[attach-enode] #10 0
[attach-enode] #11 0
[mk-app] #12 positive #10
[new-match] 0x1 #5 #4 #10 ; #11
[instance] 0x1 ; 1
[attach-enode] #12 0
[end-of-instance]
[mk-app] #13 b
[mk-app] #14 key #13
[attach-enode] #13 0
[attach-enode] #14 0
[mk-app] #15 positive #13
[new-match] 0x2 #5 #4 #13 ; #14
[instance] 0x2 ; 1
[attach-enode] #15 0
[end-of-instance]
[mk-app] #16 c
[mk-app] #17 key #16
[attach-enode] #16 0
[attach-enode] #17 0
[mk-app] #18 positive #16
[new-match] 0x3 #5 #4 #16 ; #17
[instance] 0x3 ; 1
[attach-enode] #18 0
[end-of-instance]
[mk-app] #19 d
[mk-app] #20 key #19
[attach-enode] #19 0
[attach-enode] #20 0
[mk-app] #21 positive #19
[new-match] 0x4 #5 #4 #19 ; #20
[instance] 0x4 ; 1
[attach-enode] #21 0
[end-of-instance]
[mk-app] #22 e
[mk-app] #23 size #22
[attach-enode] #22 0
[attach-enode] #23 0
[mk-app] #24 bounded #22
[new-match] 0x5 #9 #8 #22 ; #23
[instance] 0x5 ; 1
[attach-enode] #24 0
[end-of-instance]
[mk-app] #25 f
[mk-app] #26 size #25
[attach-enode] #25 0
[attach-enode] #26 0
[mk-app] #27 bounded #25
[new-match] 0x6 #9 #8 #25 ; #26
[instance] 0x6 ; 1
[attach-enode] #27 0
[end-of-instance]
