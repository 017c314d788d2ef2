[tool-version] Z3 4.12.2
[mk-app] #1 true
[mk-var] #2 0
[mk-app] #3 x
[attach-enode] #3 0
[mk-app] #4 f #2
[mk-app] #5 g #2
[mk-app] #6 pattern #4
[mk-quant] #7 step 1 #6 #5
[mk-app] #8 f #3
[attach-enode] #8 0
[mk-app] #9 g #3
[push] 0
[push] 1
[push] 0
[new-match] 0x1 #7 #6 #3 ; #8
[instance] 0x1 ; 1
[attach-enode] #9 0
[end-of-instance]
[push] 2
[new-match] 0x2 #7 #6 #3 ; #8
[instance] 0x2 ; 1
[attach-enode] #9 0
[end-of-instance]
[push] 0
[push] 1
[push] 0
[pop] 2 3
