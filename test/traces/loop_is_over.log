[tool-version] Z3 4.12.2
[mk-var] #1 0
[mk-app] #2 len #1
[mk-app] #3 tail #1
[mk-app] #4 len #3
[mk-app] #5 pattern #2
[mk-quant] #6 list_unroll 1 #5 #4
[mk-app] #7 key #1
[mk-app] #8 positive #1
[mk-app] #9 pattern #7
[mk-quant] #10 key_positive 1 #9 #8
[push] 0
[mk-app] #11 xs
[mk-app] #12 len #11
[attach-enode] #11 0
[attach-enode] #12 0
[mk-app] #13 tail #11
[mk-app] #14 len #13
[new-match] 0x1 #6 #5 #11 ; #12
[instance] 0x1 ; 1
[attach-enode] #13 0
[attach-enode] #14 0
[end-of-instance]
[mk-app] #15 tail #13
[mk-app] #16 len #15
[new-match] 0x2 #6 #5 #13 ; #14
[instance] 0x2 ; 1
[attach-enode] #15 0
[attach-enode] #16 0
[end-of-instance]
[mk-app] #17 tail #15
[mk-app] #18 len #17
[new-match] 0x3 #6 #5 #15 ; #16
[instance] 0x3 ; 1
[attach-enode] #17 0
[attach-enode] #18 0
[end-of-instance]
[mk-app] #19 tail #17
[mk-app] #20 len #19
[new-match] 0x4 #6 #5 #17 ; #18
[instance] 0x4 ; 1
[attach-enode] #19 0
[attach-enode] #20 0
[end-of-instance]
[mk-app] #21 tail #19
[mk-app] #22 len #21
[new-match] 0x5 #6 #5 #19 ; #20
[instance] 0x5 ; 1
[attach-enode] #21 0
[attach-enode] #22 0
[end-of-instance]
[conflict] #2
[pop] 1 1
[push] 0
[mk-app] #23 a
[mk-app] #24 key #23
[attach-enode] #23 0
[attach-enode] #24 0
[mk-app] #25 positive #23
[new-match] 0x6 #10 #9 #23 ; #24
[instance] 0x6 ; 1
[attach-enode] #25 0
[end-of-instance]
[mk-app] #26 b
[mk-app] #27 key #26
[attach-enode] #26 0
[attach-enode] #27 0
[mk-app] #28 positive #26
[new-match] 0x7 #10 #9 #26 ; #27
[instance] 0x7 ; 1
[attach-enode] #28 0
[end-of-instance]
