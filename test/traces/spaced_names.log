[tool-version] Z3 4.12.2
[mk-app] #1 c
[mk-app] #2 f #1
[attach-enode] #1 0
[attach-enode] #2 0
[mk-var] #3 0
[mk-app] #4 p1 #3
[mk-app] #5 f #3
[mk-app] #6 f #5 #4
[mk-app] #7 pattern #5
[mk-quant] #8 a b 1 #7 #6
[mk-app] #9 p2 #3
[mk-app] #10 f #5 #9
[mk-quant] #11 a  b 1 #7 #10
[mk-app] #12 p3 #3
[mk-app] #13 f #5 #12
[mk-quant] #14 a   b 1 #7 #13
[mk-app] #15 p4 #3
[mk-app] #16 f #5 #15
[mk-quant] #17 a    b 1 #7 #16
[mk-app] #18 p5 #3
[mk-app] #19 f #5 #18
[mk-quant] #20 a     b 1 #7 #19
[mk-app] #21 f #2
[new-match] 0x1 #8 #7 #2 ; #2
[instance] 0x1 ; 1
[attach-enode] #21 0
[end-of-instance]
[mk-app] #22 f #21
[new-match] 0x2 #11 #7 #21 ; #21
[instance] 0x2 ; 1
[attach-enode] #22 0
[end-of-instance]
[mk-app] #23 f #22
[new-match] 0x3 #14 #7 #22 ; #22
[instance] 0x3 ; 1
[attach-enode] #23 0
[end-of-instance]
[mk-app] #24 f #23
[new-match] 0x4 #17 #7 #23 ; #23
[instance] 0x4 ; 1
[attach-enode] #24 0
[end-of-instance]
[mk-app] #25 f #24
[new-match] 0x5 #20 #7 #24 ; #24
[instance] 0x5 ; 1
[attach-enode] #25 0
[end-of-instance]
