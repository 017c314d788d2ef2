[tool-version] Z3 4.12.2
[mk-var] #1 0
[mk-app] #2 valid #1
[mk-app] #3 parent #1
[mk-app] #4 valid #3
[mk-app] #5 pattern #2
[mk-quant] #6 valid_parent 1 #5 #4
[mk-app] #7 key #1
[mk-app] #8 positive #1
[mk-app] #9 pattern #7
[mk-quant] #10 key_positive 1 #9 #8
[push] 0
[mk-app] #11 a
[mk-app] #12 key #11
[attach-enode] #11 0
[attach-enode] #12 0
[mk-app] #13 positive #11
[new-match] 0x1 #10 #9 #11 ; #12
[instance] 0x1 ; 1
[attach-enode] #13 0
[end-of-instance]
[conflict] #2
[pop] 1 1
[push] 0
[push] 1
[mk-app] #14 node
[mk-app] #15 valid #14
[attach-enode] #14 0
[attach-enode] #15 0
[mk-app] #16 parent #14
[mk-app] #17 valid #16
[new-match] 0x2 #6 #5 #14 ; #15
[instance] 0x2 ; 1
[attach-enode] #16 0
[attach-enode] #17 0
[end-of-instance]
[mk-app] #18 parent #16
[mk-app] #19 valid #18
[new-match] 0x3 #6 #5 #16 ; #17
[instance] 0x3 ; 1
[attach-enode] #18 0
[attach-enode] #19 0
[end-of-instance]
[mk-app] #20 parent #18
[mk-app] #21 valid #20
[new-match] 0x4 #6 #5 #18 ; #19
[instance] 0x4 ; 1
[attach-enode] #20 0
[attach-enode] #21 0
[end-of-instance]
[conflict] #2
[pop] 1 2
[push] 1
[attach-enode] #14 0
[attach-enode] #15 0
[new-match] 0x5 #6 #5 #14 ; #15
[instance] 0x5 ; 1
[attach-enode] #16 0
[attach-enode] #17 0
[end-of-instance]
[new-match] 0x6 #6 #5 #16 ; #17
[instance] 0x6 ; 1
[attach-enode] #18 0
[attach-enode] #19 0
[end-of-instance]
[new-match] 0x7 #6 #5 #18 ; #19
[instance] 0x7 ; 1
[attach-enode] #20 0
[attach-enode] #21 0
[end-of-instance]
[mk-app] #22 parent #20
[mk-app] #23 valid #22
[new-match] 0x8 #6 #5 #20 ; #21
[instance] 0x8 ; 1
[attach-enode] #22 0
[attach-enode] #23 0
[end-of-instance]
