[tool-version] Z3 4.12.2
[mk-app] #1 x
[mk-var] #2 0
[mk-app] #3 s #2
[mk-app] #4 r #2
[mk-app] #5 pattern #3
[mk-quant] #6 start 1 #5 #4
[mk-app] #7 s #1
[attach-enode] #1 0
[attach-enode] #7 0
[new-match] 0x1 #6 #5 #1 ; #7
[instance] 0x1 ; 1
[end-of-instance]
