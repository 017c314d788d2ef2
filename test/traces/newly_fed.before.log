[tool-version] Z3 4.12.2
[mk-var] #1 0
[mk-var] #2 1
[mk-var] #3 2
[mk-app] #4 le #3 #2
[mk-app] #5 le #2 #1
[mk-app] #6 le #3 #1
[mk-app] #7 pattern #4 #5
[mk-quant] #8 trans 3 #7 #6
[mk-app] #9 adjacent #2 #1
[mk-app] #10 lt #2 #1
[mk-app] #11 pattern #9
[mk-quant] #12 sorted 2 #11 #10
[mk-app] #13 c0
[mk-app] #14 c1
[mk-app] #15 c2
[mk-app] #16 c3
[mk-app] #17 c4
[mk-app] #18 c5
[mk-app] #19 le #13 #14
[attach-enode] #13 0
[attach-enode] #14 0
[attach-enode] #19 0
[mk-app] #20 le #14 #15
[attach-enode] #15 0
[attach-enode] #20 0
[mk-app] #21 le #13 #15
[new-match] 0x1 #8 #7 #13 #14 #15 ; #19 #20
[instance] 0x1 ; 1
[attach-enode] #21 0
[end-of-instance]
[mk-app] #22 adjacent #15 #16
[attach-enode] #16 0
[attach-enode] #22 0
[mk-app] #23 lt #15 #16
[new-match] 0x2 #12 #11 #15 #16 ; #22
[instance] 0x2 ; 1
[attach-enode] #23 0
[end-of-instance]
[mk-app] #24 adjacent #16 #17
[attach-enode] #17 0
[attach-enode] #24 0
[mk-app] #25 lt #16 #17
[new-match] 0x3 #12 #11 #16 #17 ; #24
[instance] 0x3 ; 1
[attach-enode] #25 0
[end-of-instance]
[mk-app] #26 adjacent #17 #18
[attach-enode] #18 0
[attach-enode] #26 0
[mk-app] #27 lt #17 #18
[new-match] 0x4 #12 #11 #17 #18 ; #26
[instance] 0x4 ; 1
[attach-enode] #27 0
[end-of-instance]
