[tool-version] Z3 4.12.2
[mk-var] #1 0
[mk-app] #2 u #1
[mk-app] #3 parent #1
[mk-app] #4 u #3
[mk-app] #5 pattern #2
[mk-quant] #6 up 1 #5 #4
[mk-app] #7 x
[mk-app] #8 parent #7
[mk-app] #9 u #7
[attach-enode] #7 0
[attach-enode] #9 0
[mk-app] #10 u #8
[new-match] 0x1 #6 #5 #7 ; #9
[instance] 0x1 ; 1
[attach-enode] #8 0
[attach-enode] #10 0
[end-of-instance]
[mk-app] #11 parent #8
[mk-app] #12 u #11
[new-match] 0x2 #6 #5 #8 ; #10
[instance] 0x2 ; 1
[attach-enode] #11 0
[attach-enode] #12 0
[end-of-instance]
[mk-app] #13 parent #11
[mk-app] #14 u #13
[new-match] 0x3 #6 #5 #11 ; #12
[instance] 0x3 ; 1
[attach-enode] #13 0
[attach-enode] #14 0
[end-of-instance]
[mk-app] #15 d #1
[mk-app] #16 child #1
[mk-app] #17 d #16
[mk-app] #18 pattern #15
[mk-quant] #19 down 1 #18 #17
[mk-app] #20 child #7
[mk-app] #21 d #7
[attach-enode] #21 0
[mk-app] #22 d #20
[new-match] 0x4 #19 #18 #7 ; #21
[instance] 0x4 ; 1
[attach-enode] #20 0
[attach-enode] #22 0
[end-of-instance]
[mk-app] #23 child #20
[mk-app] #24 d #23
[new-match] 0x5 #19 #18 #20 ; #22
[instance] 0x5 ; 1
[attach-enode] #23 0
[attach-enode] #24 0
[end-of-instance]
[mk-app] #25 child #23
[mk-app] #26 d #25
[new-match] 0x6 #19 #18 #23 ; #24
[instance] 0x6 ; 1
[attach-enode] #25 0
[attach-enode] #26 0
[end-of-instance]
[new-match] 0x7 #