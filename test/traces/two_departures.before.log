[tool-version] Z3 4.12.2
[mk-var] #1 0
[mk-app] #2 x
[mk-app] #3 f #1
[mk-app] #4 g #1
[mk-app] #5 pattern #3
[mk-quant] #6 step 1 #5 #4
[mk-app] #7 h #1
[mk-app] #8 done #1
[mk-app] #9 pattern #4 #7
[mk-quant] #10 join 1 #9 #8
[mk-app] #11 f #2
[attach-enode] #2 0
[attach-enode] #11 0
[mk-app] #12 g #2
[new-match] 0x1 #6 #5 #2 ; #11
[instance] 0x1 ; 1
[attach-enode] #12 0
[end-of-instance]
[mk-app] #13 h #2
[attach-enode] #13 0
[mk-app] #14 done #2
[new-match] 0x2 #10 #9 #2 ; #12 #13
[instance] 0x2 ; 1
[attach-enode] #14 0
[end-of-instance]
